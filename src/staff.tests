// For tests that have no connection to sign in on.
pub fn researcher(name: Str) -> User { User { name, is_archivist: false, is_operator: false } }

pub fn operator(name: Str) -> User { User { name, is_archivist: false, is_operator: true } }
