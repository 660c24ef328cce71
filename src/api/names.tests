// Scenes in which a name is sent composed by some computers, and decomposed by others.
import random
import unicode
import server/scenarios { Reply, wait }
import /src/testing/routes { TestRoute, limit, step }
import /src/testing/scenes {
  add_machine, add_route, cancel_at, finish_at, hire, load_carrier, logged_in, open_factory,
  outcome, post_machine, post_route, rework_at, run_step, set_margin, start_on, statuses,
  with_server,
}

with scenarios

// Both of these are 세정.
const composed = "\u{c138}\u{c815}"
const decomposed = "\u{1109}\u{1166}\u{110c}\u{1165}\u{11bc}"

// Asks for a route with no limits, whose steps are all in one group.
fn post_steps(id: Str, step_names: [Text], group: Str) -> Reply {
  post_route(logged_in("boss"), TestRoute {
    id,
    steps: step_names.map(name => step(name, group, 60)),
  })
}

test "the composed and decomposed spellings of a step or a group are one name" {
  with_server(() => {
    add_machine("w1", composed)
    add_machine("w2", decomposed)
    add_machine("coater", "coater")
    route = TestRoute {
      id: "r",
      steps: [step(composed, composed, 60), step("coat", "coater", 60)],
      limits: [limit(decomposed, "coat", 1_800)],
    }

    add_route(route)
    operator = hire("oh", "operator")
    load_carrier(operator, route, "A", ["a1", "a2"])
    expect statuses(operator, "w1") == "A ready" and statuses(operator, "w2") == "A ready"

    expect outcome(start_on(operator, "A", decomposed, "w2")) == "200"
    expect outcome(cancel_at(operator, "A", decomposed)) == "200"
    expect outcome(start_on(operator, "A", decomposed, "w1")) == "200"
    expect outcome(finish_at(operator, "A", decomposed)) == "200"
    expect outcome(set_margin(logged_in("boss"), "r", decomposed, "coat", 60)) == "200"
    expect outcome(post_steps("twice", [composed, decomposed], "coater")) == "400 bad_route"
  })
}

test "replies show a name composed" {
  with_server(() => {
    boss = logged_in("boss")
    expect post_machine("w", decomposed).text_at("group") == composed
    route = TestRoute { id: "r", steps: [step(decomposed, decomposed, 60)] }
    add_route(route)
    load_carrier(boss, route, "A")
    shown = boss.get("/routes/r")
    expect shown.text_at("steps.0.name") == composed and shown.text_at("steps.0.group") == composed
    expect boss.get("/carriers/A").text_at("step") == composed
  })
}

test "case and spaces count in a name" {
  with_server(() => {
    route = TestRoute { id: "r", steps: [step("coat", "coaters", 60)] }
    operator = open_factory([route])
    load_carrier(operator, route, "A")
    expect outcome(start_on(operator, "A", each("Coat", "coat "), "coater")) == "409 wrong_step"
  })
}

// The field that a request is refused for, which has to be for its length.
fn refused_field(reply: Reply) -> Text {
  expect reply.status() == 400 and reply.contains("must be 1 to 64 characters")
  reply.text_at("field")
}

test "a new name has 1 to 64 characters, counting accents that can't be composed" {
  with_server(() => {
    longest = "q\u{301}".repeat(32)
    expect post_machine("m", longest).status() == 201
    expect post_steps("r", [longest], longest).status() == 201

    refused = each("q\u{301}".repeat(33), "{longest}q", "")
    expect refused_field(post_machine("m2", refused)) == "group"
    expect refused_field(post_steps("r2", [refused], longest)) == "steps[0].name"
    expect refused_field(post_steps("r2", ["coat"], refused)) == "steps[0].group"
  })
}

// Spells each character either way.
fn spell(name: Str, edit rng: random.Rng) -> Text {
  name.char_list().map(c => if rng.below(2) == 0 { "{c}" } else { unicode.nfd("{c}") }).join("")
}

// The last two are as long as a name may be, and three and four times that when decomposed.
const samples: List<Text> = ["세정", "séchage", "공".repeat(64), "\u{1f82}".repeat(64)]

test "every name in every request may be spelled any way" {
  with_server(() => {
    (name, boss) = (each(samples), logged_in("boss"))
    var rng = random.new(each(0..3))
    for id in ["w1", "w2"] { add_machine(id, spell(name, edit rng)) }

    [first, second, from, back, group] =
      List.filled_by(5, _ => spell(name, edit rng)) else panic("there are five")
    route = TestRoute {
      id: "r",
      steps: [step(first, group, 60), step("코팅", second, 60)],
      limits: [limit(from, spell("코팅", edit rng), 60, :rework_at(back))],
      max_reworks: 1,
    }

    expect outcome(post_route(boss, route)) == "201"
    expect outcome(set_margin(boss, "r", spell(name, edit rng), spell("코팅", edit rng), 9))
      == "200"
    load_carrier(boss, route, "A", ["a"])
    expect statuses(boss, "w1") == "A ready" and statuses(boss, "w2") == "A ready"
    expect outcome(start_on(boss, "A", spell(name, edit rng), "w1")) == "200"
    expect outcome(cancel_at(boss, "A", spell(name, edit rng))) == "200"
    run_step(boss, "A", spell(name, edit rng), "w2")
    wait(2m)
    expect outcome(rework_at(boss, "A", spell(name, edit rng))) == "200"

    // What's refused is refused in any spelling.
    expect outcome(start_on(boss, "A", spell("코팅", edit rng), "w1")) == "409 wrong_step"
    expect outcome(post_steps("twice", [first, second], group)) == "400 bad_route"
    too_long = spell("공".repeat(65), edit rng)
    expect post_steps("long", [too_long], group).status() == 400
    expect start_on(boss, "A", too_long, "w1").status() == 400
  })
}
