// Each researcher's basket of excerpts.
import server/store
import ./excerpts { Excerpt }
import ./names { Id }
import ./planner/plans { Clip }
import ./protocol { BasketChange }
import ./reply { Refusal, Reply }
import ./spans { Span }
import ./staff { User }
import ./state { Basket, Program, State }

const max_excerpts = 100

pub fn show(state: State, user: User) -> Reply {
  excerpts = state.basket_of(user).excerpts
  Reply { lines: excerpts.map(excerpt => excerpt.label()), summary: count(excerpts) }
}

pub fn change(edit state: State, user: User, request: BasketChange) -> Reply {
  match request {
    :mark(program, frames) => mark(edit state, user, program, frames)
    :again(order) => mark_again(edit state, user, order)
    :drop(number) => drop(edit state, user, number)
    :clear => {
      state.baskets.remove(user.name)
      Reply { summary: count([]) }
    }
  }
}

fn mark(edit state: State, user: User, program: Id, frames: Span) -> Reply {
  var basket = state.basket_of(user)
  excerpt = add(edit basket, state.program(program), program, frames)
  state.baskets.put(user.name, basket)
  Reply { summary: "marked {excerpt.label()}" }
}

fn mark_again(edit state: State, user: User, number: Int) -> Reply {
  clips = state.order_of(user, number).plan.clips
  state.baskets.put(user.name, with_clips(state.basket_of(user), state.programs, clips))
  show(state, user)
}

// This is given just the programs, so that the privacy proof needn't follow its loop.
fn with_clips(take basket: Basket, programs: store.Table<Id, Program>, clips: [Clip]) -> Basket {
  for clip in clips {
    program = programs.get(clip.excerpt.program) else panic("a program is never removed")
    _ = add(edit basket, program, clip.excerpt.program, clip.excerpt.frames)
  }

  basket
}

fn add(edit basket: Basket, program: Program, id: Id, frames: Span) -> Excerpt {
  program.check_contains(frames.end)
  if basket.excerpts.size >= max_excerpts {
    fail Refusal(:full, "a basket holds up to {max_excerpts} excerpts")
  }

  basket.last_number += 1
  excerpt = Excerpt { number: basket.last_number, program: id, frames }
  basket.excerpts.push(excerpt)
  excerpt
}

fn drop(edit state: State, user: User, number: Int) -> Reply {
  var basket = state.basket_of(user)
  at = basket.excerpts.find_where(excerpt => excerpt.number == number)
    else fail Refusal(:missing, "there's no excerpt {number} in your basket")

  _ = basket.excerpts.remove(at)
  state.baskets.put(user.name, basket)
  Reply { summary: count(basket.excerpts) }
}

fn count(excerpts: [Excerpt]) -> Text {
  "{excerpts.size.with_noun("excerpt", "excerpts")} in your basket"
}
