// Every kind of edit, beside a plain model that knows spaces by name and so can't mix up their ids.
import json
import ./account { Id }
import ./entry { Entry, entry_for, record }
import ./pairing { Pair, Side }
import ./pasting { with_pasted }
import ./place { Place, Wall }
import ./survey { Find, Survey, read_survey }
import ./tombs { add_find, tomb }

// With so few names, steps often meet. Spaces and finds are all called by these.
type Name = a | b | c

type Step =
  | add(Side, Name)
  | reconnect(Side, Name, Name)
  | paste_space(Side, Name, Name)
  | set_place(Side, Name, Name, Place?)
  | paste_place(Side, Name, Name, Place)
  | remove(Side, Name)
  | pin(Name, Name)
  | unpin(Name)
  | rule_out(Name, Name)
  | allow(Name, Name)
  | divide(Name, Name)
  | withdraw(Name)
  | clear_decisions
  | put_find(Name, Name?)
  | paste_find(Name, Name)
  | remove_find(Name)

// A doorway is a fact from each of its ends.
type Fact =
  | space(Side, Name)
  | door(Side, Name, Name)
  | wall(Side, Name, Name, Wall)
  | number(Side, Name, Name, Int)
  | pinned(Name, Name)
  | ruled_out(Name, Name)
  | divided(Name)
  | find(Name, Name?)

fn named(text: Str) -> Name {
  Name.from_name(text) else panic("“{text}” was never entered")
}

fn facts_of(survey: Survey) -> Set<Fact> {
  var facts = Set<Fact>()
  for side in Side.all {
    account = survey.account(side)
    for id, space in account.spaces {
      facts.add(:space(side, named(space.name)))
      for next in account.neighbors(id) {
        (from, to) = (named(space.name), named(account.name(next)))
        facts.add(:door(side, from, to))
        place = account.place(id, next) else continue
        facts.add(:wall(side, from, to, place.wall))
        if place.number is some(number) { facts.add(:number(side, from, to, number)) }
      }
    }
  }

  for room, chamber in survey.pins.partners {
    facts.add(:pinned(named(survey.notes.name(room)), named(survey.scan.name(chamber))))
  }

  for pair in survey.ruled_out {
    facts.add(
      :ruled_out(named(survey.notes.name(pair.room)), named(survey.scan.name(pair.chamber)))
    )
  }

  for chamber in survey.pins.divided { facts.add(:divided(named(survey.scan.name(chamber)))) }
  for _, find in survey.finds {
    facts.add(:find(named(find.number), find.room.map(room => named(survey.notes.name(room)))))
  }

  facts
}

fn pair_named(survey: Survey, room: Name, chamber: Name) -> Pair? {
  Pair { room: try survey.notes.named(room.name), chamber: try survey.scan.named(chamber.name) }
}

// This is none if the page wouldn't offer the step, or would refuse it.
fn edited(take survey: Survey, step: Step) -> Survey? {
  match step {
    :add(side, name) => record(edit survey, side, none, Entry { name: name.name }) catch _ {
      return none
    }
    :reconnect(side, name, next) => {
      id = try survey.account(side).named(name.name)
      entry = Entry { name: name.name, neighbors: [next.name] }
      record(edit survey, side, id, entry) catch _ { return none }
    }
    :paste_space(side, name, next) => return with_pasted(
      survey,
      :spaces(side),
      "{name.name},2,1,{next.name}",
    ) catch _ {
      none
    }
    :set_place(side, name, next, place) => {
      id = try survey.account(side).named(name.name)
      var entry = try entry_for(survey.account(side), id)
      entry.neighbors.push(next.name)
      entry.places.swap_remove(next.name)
      if place is some(given) { entry.places[next.name] = given }
      record(edit survey, side, id, entry) catch _ { return none }
    }
    :paste_place(side, name, next, place) => {
      number = place.number.map(it => "{it}") else ""
      row = "{name.name},,,{next.name}@{place.wall.name}{number}"
      return with_pasted(survey, :spaces(side), row) catch _ { none }
    }
    :remove(side, name) => survey.remove(side, try survey.account(side).named(name.name))
    :pin(room, chamber) => survey.pin(try pair_named(survey, room, chamber))
    :unpin(room) => survey.unpin(try survey.notes.named(room.name))
    :rule_out(room, chamber) => survey.rule_out(try pair_named(survey, room, chamber))
    :allow(room, chamber) => survey.allow(try pair_named(survey, room, chamber))
    :divide(room, chamber) => {
      part = try pair_named(survey, room, chamber)
      survey.declare_division(part.chamber, [part.room])
    }
    :withdraw(chamber) => survey.withdraw_division(try survey.scan.named(chamber.name))
    :clear_decisions => survey.clear_decisions()
    :put_find(number, place) => {
      room: Id? = if place is some(name) { try survey.notes.named(name.name) } else { none }
      find = Find { number: number.name, description: "“Pot”", room }
      survey.put_find(survey.find_numbered(number.name), find)
    }
    :paste_find(number, room) => return with_pasted(
      survey,
      :finds,
      "{number.name},Pot,{room.name}",
    ) catch _ {
      none
    }
    :remove_find(number) => survey.remove_find(try survey.find_numbered(number.name))
  }

  survey
}

// The spaces that a fact depends on.
fn Fact.spaces(self) -> List<Fact> {
  match self {
    :space(_, _) => [self]
    :door(side, from, to) | :wall(side, from, to, _) | :number(side, from, to, _) => [
      :space(side, from),
      :space(side, to),
    ]
    :pinned(room, chamber) | :ruled_out(room, chamber) => [
      :space(:notes, room),
      :space(:scan, chamber),
    ]
    :divided(chamber) => [:space(:scan, chamber)]
    :find(_, some(room)) => [:space(:notes, room)]
    :find(_, none) => []
  }
}

fn can_hold(facts: Set<Fact>, fact: Fact) -> Bool { fact.spaces().all(space => facts.has(space)) }

fn Fact.is_place_between(self, side: Side, a: Name, b: Name) -> Bool {
  self is :wall(_, _, _, _) | :number(_, _, _, _)
    and [a, b].all(end => @spaces().has(:space(side, end)))
}

const facing = [Wall.south, :west, :north, :east]

fn model_edit(edit facts: Set<Fact>, step: Step) {
  match step {
    :add(side, name) => facts.add(:space(side, name))
    :reconnect(side, name, next) if name != next and facts.has(:space(side, name)) => {
      for other in Name.all.filter(it => it != name) {
        facts.retain(it => not it.is_place_between(side, name, other))
      }

      facts.retain(it => not (it is :door(_, _, _) and it.spaces().has(:space(side, name))))
      model_edit(edit facts, :paste_space(side, name, next))
    }
    :paste_space(side, name, next) if name != next => for (from, to) in [
      (name, next),
      (next, name),
    ] {
      facts.extend([:space(side, from), :door(side, from, to)])
    }
    :set_place(side, name, next, place) if name != next and facts.has(:space(side, name)) => {
      model_edit(edit facts, :paste_space(side, name, next))
      facts.retain(
        it => not (it is :number(own, from, to, _) and (own, from, to) == (side, name, next))
      )
      if place is some(given) {
        model_edit(edit facts, :paste_place(side, name, next, given))
      } else {
        facts.retain(it => not it.is_place_between(side, name, next))
      }
    }
    :paste_place(side, name, next, place) if name != next => {
      model_edit(edit facts, :paste_space(side, name, next))
      if not facts.has(:wall(side, name, next, place.wall)) {
        facts.retain(it => not it.is_place_between(side, name, next))
        facts.add(:wall(side, name, next, place.wall))
        facts.add(:wall(side, next, name, facing[Int(place.wall)]))
      }

      number = place.number else return
      facts.retain(
        it => not (it is :number(own, from, to, _) and (own, from, to) == (side, name, next))
      )
      facts.add(:number(side, name, next, number))
    }
    :remove(side, name) => {
      for number in Name.all {
        if side == :notes and facts.has(:find(number, name)) { facts.add(:find(number, none)) }
      }

      facts.retain(it => not it.spaces().has(:space(side, name)))
    }
    :pin(room, chamber) if can_hold(facts, :pinned(room, chamber)) => {
      if not facts.has(:divided(chamber)) {
        for other in Name.all { facts.swap_remove(:pinned(other, chamber)) }
      }

      model_edit(edit facts, :unpin(room))
      facts.swap_remove(:ruled_out(room, chamber))
      facts.add(:pinned(room, chamber))
    }
    :unpin(room) => for chamber in Name.all { facts.swap_remove(:pinned(room, chamber)) }
    :rule_out(room, chamber) if can_hold(facts, :ruled_out(room, chamber)) => {
      facts.swap_remove(:pinned(room, chamber))
      facts.add(:ruled_out(room, chamber))
    }
    :allow(room, chamber) => facts.swap_remove(:ruled_out(room, chamber))
    :divide(room, chamber) if can_hold(facts, :pinned(room, chamber)) => {
      facts.add(:divided(chamber))
      model_edit(edit facts, :pin(room, chamber))
    }
    :withdraw(chamber) => {
      parts = Name.all.filter(room => facts.has(:pinned(room, chamber)))
      if parts.size > 1 {
        for room in parts { facts.swap_remove(:pinned(room, chamber)) }
      }

      facts.swap_remove(:divided(chamber))
    }
    :clear_decisions =>
      facts.retain(it => it is not (:pinned(_, _) | :ruled_out(_, _) | :divided(_)))
    :put_find(number, room) if can_hold(facts, :find(number, room)) => {
      model_edit(edit facts, :remove_find(number))
      facts.add(:find(number, room))
    }
    :paste_find(number, room) => model_edit(edit facts, :put_find(number, room))
    :remove_find(number) => facts.retain(it => not (it is :find(other, _) and other == number))
    else => {}
  }
}

test "each edit does just what the model's does, and the survey still reads back" (
  steps: List<Step>,
) {
  var survey = tomb("a=2x1 b=3x3 c a-b b-c", "a=2x1 b=3x3 c a-b a-c")
  add_find(edit survey, "a", "Comb", "b")
  survey.set_place(:notes, 0, 1, Place { wall: :east, number: 1 })
  survey.set_place(:notes, 1, 0, Place { wall: :west, number: 2 })
  if each(false, true) { survey.declare_division(2, [1, 2]) }
  var model = facts_of(survey)
  for step in steps {
    if edited(survey, step) is some(changed) { survey = changed }
    model_edit(edit model, step)
    expect facts_of(survey) == model
    expect read_survey(json.encode(survey)) == survey
  }
}
