// Random dialogues, whose replies are compared with the plain models.
import random
import server/scenarios
import /src/main { with_server }
import /src/plain_archive { Archive }
import /src/plain_desk { random_correction, random_wish, Researcher }
import /src/plain_room { Job, Room }
import ./helpers { everyone, open_desk, refusal, restart, send, sign_in, warnings_of }

with scenarios

fn make_correction(edit model: Archive, correction: plain_desk.Correction) {
  expect send("meera", correction.line()).starts_with(plain_desk.correct(edit model, correction))
}

// Has the archivist make a random catalog, and returns the model of it.
fn random_catalog(edit rng: random.Rng) -> Archive {
  open_desk([])
  var model = Archive {}
  for program in plain_desk.programs { make_correction(edit model, :program(program, 100)) }
  for _ in 0..10 + rng.below(40) {
    make_correction(edit model, random_correction(edit rng, model))
  }

  model
}

test "an operator and an editor who follow the sheet get what was quoted" (seed: u64) {
  with_server(() => {
    var rng = random.new(seed)
    var model = random_catalog(edit rng)
    for _ in 0..each(0, 30) {
      make_correction(edit model, plain_desk.random_distant_correction(edit rng))
    }

    for number in 1..=8 {
      basket = List.filled_by(1 + rng.below(5), at => random_wish(edit rng, model, at + 1))
      for wish in basket {
        expect send("asha", "MARK {wish.program} {wish.frames.text()}") == "OK marked {wish.text()}"
      }

      seconds = rng.below(3)
      wanted = model.wanted(basket, seconds * 25)
      quote = send("asha", "CHECKOUT {seconds}")
      wanted.check_quote(quote)
      model.check_order(wanted, quote, number, send("asha", "CONFIRM"))
    }
  })
}

test "whatever becomes of the catalog, an order warns of just its spoiled frames" (seed: u64) {
  with_server(() => {
    var rng = random.new(seed)
    var model = random_catalog(edit rng)
    var orders = List<(Text, List<Text>)>()
    for _ in 0..5 {
      for _ in 0..1 + rng.below(5) {
        wish = random_wish(edit rng, model, 0)
        _ = send("asha", "MARK {wish.program} {wish.frames.text()}")
      }

      _ = send("asha", "CHECKOUT {rng.below(3)}")
      orders.push((send("asha", "CONFIRM"), []))
      for _ in 0..10 {
        make_correction(edit model, random_correction(edit rng, model))
      }

      for correction in plain_desk.random_reentry(edit rng, model) {
        make_correction(edit model, correction)
      }

      for at, (sheet, kept) in copy orders {
        expect send("asha", "ORDER {at + 1}") == model.order_today(sheet, kept)
        if sheet.starts_with("status done") { continue }
        expect send("kiran", "TAKE asha {at + 1}").cut_text("\nOK ").0 == model.job_today(sheet)
        if rng.below(3) > 0 {
          _ = send("kiran", "RELEASE asha {at + 1}")
          continue
        }

        expect warnings_of("kiran", "DONE asha {at + 1}") == model.read_warnings(sheet)
        orders[at] = (sheet.replace("waiting", "done"), model.warnings_to_keep(sheet))
      }
    }
  })
}

// The model of each researcher sees none of the others' requests, so a reply that depended on one
// would fail. One name begins with another, and the last is the archivist's.
test "each researcher's replies follow from their own requests and the catalog alone" (seed: u64) {
  with_server(() => {
    var rng = random.new(seed)
    var archive_model = random_catalog(edit rng)
    names = ["ash", "asha", "meera"]
    sign_in("ash", "ash")
    var models = List.filled(names.size, Researcher())
    for _ in 0..250 {
      who = rng.below(names.size)
      match rng.below(100) {
        0 => {
          restart(names)
          for edit model in models { model.reconnect() }
        }
        1..=25 => make_correction(edit archive_model, random_correction(edit rng, archive_model))
        else => {
          request = models[who].random_request(edit rng, archive_model)
          models[who].check_reply(archive_model, request, send(names[who], request.line()))
        }
      }
    }
  })
}

// The operators order too. A researcher's model is told only of their own orders' statuses, and
// the room's model has no baskets.
test "every reply follows from the orders' statuses, whoever changes them" (seed: u64) {
  with_server(() => {
    var rng = random.new(seed)
    var archive_model = random_catalog(edit rng), room = Room {}
    var models = List.filled(everyone.size, Researcher())
    for step in 0..150 {
      who = rng.below(everyone.size)
      name = everyone[who]
      var requests = List<plain_desk.Request>()
      match rng.below(50) {
        0 => {
          restart()
          for edit model in models { model.reconnect() }
        }
        1..=5 => make_correction(edit archive_model, random_correction(edit rng, archive_model))
        6..=10 =>
          requests = [:mark(random_wish(edit rng, archive_model, 0)), :checkout(0), :confirm]
        11..=14 =>
          requests = [:cancel(models[who].orders.size), :orders, :order(models[who].orders.size)]
        15..=22 => requests = [models[who].random_request(edit rng, archive_model)]
        23 => expect refusal(everyone[who % 3], room.random_request(edit rng)) == "denied"
        else => {
          operator = everyone[3 + rng.below(2)]
          request = room.random_request(edit rng)
          expected = room.answer(archive_model, operator, request)
          reply = send(operator, request)
          expect reply == expected
            or expected.starts_with("ERR") and reply.starts_with("{expected} ")
        }
      }

      for job in room.jobs {
        owner = everyone.find(job.owner) else panic("not on the staff")
        models[owner].orders[job.number - 1].status = job.status
        models[owner].orders[job.number - 1].kept = job.kept
      }

      for request in requests {
        models[who].check_reply(archive_model, request, send(name, request.line()))
      }

      for at, order in models[who].orders {
        job = Job {
          owner: name,
          number: at + 1,
          sheet: order.sheet,
          status: order.status,
          kept: order.kept,
        }

        match room.jobs.find_where(it => it.owner == name and it.number == job.number) {
          some(place) => room.jobs[place] = job
          none => room.jobs.push(job)
        }
      }

      tape = plain_desk.tapes[step % plain_desk.tapes.size]
      expect send(name, "TAPE {tape}") == room.tape(archive_model, name, who >= 3, tape)
    }
  })
}
