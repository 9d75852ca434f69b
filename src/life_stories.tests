// Checks letters against where people really are. Ben is always with the household, and Ann goes
// along when it leaves the place where she is.
import ./homecomings { apply_homecomings }
import ./orders { Form, Order, Resident, Term }
import ./passages { sort_letter }
import ./routes { follow }
import ./samples {
  ann, answer_ignoring_other_holds, ben, day, entered, final_answer, is_under_way, journal_with,
  just_ann, move, riveras, stay, then_entered,
}
import ./sorting { Letter, orders_bearing_on, route_letter }
import ./whereabouts { end_of_story }

type Place = a | b | c | d | e
const four_places: List<Place> = [:a, :b, :c, :d]

const hotel: Text = "hotel"  // No order in force leads there, so the letters' trail starts again.

type Days = Int where 0 <= it <= 2
type Nights = Int where 0 <= it <= 9

data Trip {
  is_personal: Bool = false,
  to: Place = :a,
  wait: Days = 1,                // since the trip before
  nights: Nights? = none,        // A move has none.
  mistake: Place? = none,        // The first form names this place, and a second one corrects it.
  wrong_nights: Nights? = none,  // The same for the length of a stay.
}

// `until` says how long the resident can be there, and `route` is every place on the way.
data Whereabouts { place: Text, until: Term, route: Set<Text> }

// `forms` has the mistakes as well as the real trips.
data Story { trips: List<Form> = [], forms: List<Form> = [], today: Int = 0 }

fn shorter(a: Term, b: Term) -> Term {
  :stay(a_ends) = a else return b
  if b is :stay(b_ends) and b_ends < a_ends { b } else { a }
}

// Takes the trips in the order that they happened. A stay that's over leaves no trace.
fn Story.whereabouts(self, resident: Resident, on: Int) -> Whereabouts {
  var now = Whereabouts { place: "a", until: :move, route: Set.of(["a"]) }
  for trip in @trips {
    if trip.subject == just_ann and resident != ann { continue }
    if not is_under_way(trip, day(on)) { continue }
    if trip.from == hotel {
      now = Whereabouts { place: hotel, until: :move, route: Set.of([hotel]) }
    }

    if trip.from != now.place { continue }
    now.place = trip.to
    now.until = shorter(now.until, trip.term)
    _ = now.route.add(trip.to)
  }

  now
}

// A trip from a stay ends by the time that stay does, so the orders in force always join up.
// Returns none for a trip that goes nowhere. It also does for one to a place that someone left
// earlier that day, since its forms would be those of a loop, or of the same trips in another
// order.
fn Story.followed_by(self, trip: Trip) -> Story? {
  today = @today + trip.wait
  now = @whereabouts(if trip.is_personal { ann } else { ben }, today)
  if trip.to.name == now.place { return none }
  if @trips.any(other => other.start == day(today) and other.from == trip.to.name) { return none }

  form = Form {
    number: "F{@trips.size}",
    subject: if trip.is_personal { just_ann } else { riveras },
    from: now.place,
    to: trip.to.name,
    start: day(today),
    term: shorter(now.until, trip.nights.map(nights => Term.stay(day(today + nights))) else :move),
  }

  var forms = @forms
  var draft = copy form
  if trip.mistake is some(wrong) { draft.to = wrong.name }
  if trip.wrong_nights is some(nights) and form.term is :stay(_) {
    draft.term = :stay(day(today + nights))
  }

  if trip.mistake is not none or draft != form {
    forms.push(Form { ..draft, number: "M{@trips.size}" })
  }

  Story { trips: @trips + [form], forms: forms + [form], today }
}

// In a long story, three trips on one day can join Ann's orders and the household's into a loop
// whose dates run backward twice. Her letters are then held, but must still never go astray.
fn Story.is_tangled(self, on: Int) -> Bool {
  starts = @trips.filter(trip => is_under_way(trip, day(on))).map(trip => trip.start)
  starts.size >= 6 and starts.any(start => starts.count(other => other == start) >= 3)
}

// A move from the hotel can too, if Ann had traveled alone before. No order shows where she left
// the household, so her old orders and its new ones can close a loop.
fn Story.has_broken_trail(self) -> Bool {
  at = @trips.find_where(trip => trip.from == hotel) else return false
  @trips.size >= 5 and at + 1 < @trips.size and @trips[..at].any(trip => trip.subject == just_ann)
}

fn anns_orders(known: [Order], address: Str, on: Int) -> List<Order> {
  orders_bearing_on(journal_with(known), Letter { resident: ann, address, date: day(on) })
}

// The loop is there even with every order set aside that may be, so no further check is to blame.
fn is_left_looping(known: [Order], address: Str, on: Int) -> Bool {
  standing = apply_homecomings(anns_orders(known, address, on))
  follow(standing.orders, address).outcome is :hold_looping(_)
}

fn Story.check_letters(self, on: Int) {
  known = entered(@forms)
  if @trips.all(trip => trip.from != hotel) {
    linked = anns_orders(known, "a", on)
    expect linked.is_empty() or end_of_story(linked) == @whereabouts(ann, on).place
  }

  for resident in [ann, ben] {
    now = @whereabouts(resident, on)
    for address in now.route {
      answer = final_answer(known, address, resident, on)
      if answer == "loop" and resident == ann {
        if @has_broken_trail() or (@is_tangled(on) and is_left_looping(known, address, on)) {
          continue
        }
      }

      expect answer == now.place
    }
  }
}

fn story_of(trips: [Trip]) -> Story {
  var story = Story {}
  for trip in trips { story = story.followed_by(trip) else continue }
  story
}

// Checks every day, until the last stay is over.
fn check_story(trips: [Trip]) {
  story = story_of(trips)
  longest_stay = trips.map(trip => max(trip.nights else 0, trip.wrong_nights else 0)).max() else 0
  for on in 0..=story.today + longest_stay + 1 { story.check_letters(on) }
}

test "letters to any former address reach people where they really are" (trips: List<Trip>) {
  set_time_limit(120s)
  check_story(trips)
}

// Each trip of a sequel is like one of `kinds`, to any place, and for either traveler unless only
// the household travels.
fn Story.check_every_sequel(
  self,
  kinds: [Trip],
  more: Int,
  can_ann_travel: Bool = true,
  places: [Place] = four_places,
) {
  @check_letters(@today)
  if more == 0 { return }

  for to in places {
    for kind in kinds {
      for is_personal in [false, true] {
        if is_personal and not can_ann_travel { continue }
        sequel = @followed_by(Trip { ..kind, is_personal, to }) else continue
        sequel.check_every_sequel(kinds, more - 1, can_ann_travel, places)
      }
    }
  }
}

test "letters reach people in every story of up to five moves" {
  set_time_limit(120s)
  Story {}.check_every_sequel([Trip {}], 5)
}

test "letters reach people in every story of up to four moves and stays" {
  set_time_limit(120s)
  Story {}.check_every_sequel([Trip {}, Trip { nights: 9 }], 4)
}

test "letters reach people in every story of up to four moves, some of them first filed wrongly" {
  set_time_limit(120s)
  Story {}.check_every_sequel([Trip {}, Trip { mistake: :b }], 4)
}

test "letters reach people in every story of up to four moves and stays first filed too long" {
  set_time_limit(120s)
  Story {}.check_every_sequel([Trip {}, Trip { nights: 1, wrong_nights: 9 }], 4)
}

test "letters reach people in every story of up to four moves that may share a day" {
  set_time_limit(120s)
  Story {}.check_every_sequel([Trip {}, Trip { wait: 0 }], 4)
}

fn each_story(moves: Size) -> Story {
  story_of(List.filled_by(moves, _ => Trip {
    is_personal: each(false, true),
    to: each(four_places),
  }))
}

test "forwarding between two other addresses, from any day, diverts no letter in any story" {
  set_time_limit(120s)
  var story = each_story(4)
  story.forms.push(move("X", "dorm", "box", each(0..=story.today), each(just_ann, riveras)))
  story.check_letters(story.today)
}

test "wherever Ann forwards her office's letters, none is delivered to a home that all have left" {
  set_time_limit(120s)
  moves = each(0..=4)
  story = each_story(moves)
  if story.trips.size < moves { return }  // It's tried as a shorter story.

  for to in four_places {
    for start in 0..=story.today {
      check_no_empty_home(story.forms + [move("X", "office", to.name, start, just_ann)])
    }
  }
}

fn check_no_empty_home(forms: [Form]) {
  known = entered(forms)
  for out in forms {
    if forms.any(back => back.to == out.from and back.start >= out.start) { continue }
    expect final_answer(known, out.from) != out.from
  }
}

test "wherever Ann moves from a hotel, her letters reach her whatever the household does next" {
  past = each_story(each(0..=3))
  today = past.today + 1
  form = move("H", hotel, each(four_places).name, today, just_ann)
  story = Story { trips: past.trips + [form], forms: past.forms + [form], today }
  story.check_every_sequel([Trip {}], 2, can_ann_travel: false)
}

// The household stays at the place and comes home early by a move, which leaves everyone where
// they were. So neither form is one of the story's trips.
fn Story.with_visit(self, place: Place, nights: Nights) -> Story {
  (home, first_day) = (@whereabouts(ben, @today).place, @today + 1)
  visit = [
    stay("S{first_day}", home, place.name, first_day, first_day + 2),
    move("E{first_day}", place.name, home, first_day + nights),
  ]
  Story { ..self, forms: @forms + visit, today: first_day + nights }
}

fn Story.check_anns_letters(self, on: Int) {
  now = @whereabouts(ann, on)
  for address in now.route {
    expect final_answer(entered(@forms), address, ann, on) == now.place
  }
}

test "wherever Ann lives apart, a visit that ends early changes none of her answers, then or later" {
  set_time_limit(120s)
  trips =
    List.filled_by(each(1..=3), _ => Trip { is_personal: each(false, true), to: each(four_places) })
  var past = story_of(trips)
  if past.trips.size < trips.size { return }  // It's tried as a shorter story.
  if each(false, true) {
    past = past.followed_by(Trip { is_personal: true, to: :e, nights: 9 }) else return
  }

  hers = past.whereabouts(ann, past.today).place
  if hers == past.whereabouts(ben, past.today).place { return }

  story = past.with_visit(Place.from_name(hers) else panic("she's at a place"), each(0..=2))
  for on in story.today..=story.today + 3 { story.check_anns_letters(on) }
  for to in four_places {
    for is_personal in [false, true] {
      sequel = Story { ..story, today: story.today + 2 }.followed_by(Trip { is_personal, to })
        else continue
      sequel.check_anns_letters(sequel.today)
    }
  }
}

test "if Ann has come home, she returns early with the household, even from where she once lived" {
  past = each_story(3)
  place = each(four_places)
  home = past.whereabouts(ben, past.today).place
  if past.whereabouts(ann, past.today).place != home or place.name == home { return }

  story = past.with_visit(place, 1)
  expect final_answer(entered(story.forms), each(home, place.name), ann, story.today) == home
}

// Another counter takes `wrong` as one trip is filed, and a clerk who has both files the trip
// again.
fn Story.with_dispute_settled(self, at: Int, wrong: Form) -> List<Order> {
  both = entered(@forms[..=at]) + entered([wrong], station: 1)
  then_entered(both, [Form { ..@forms[at], number: "again" }] + @forms[at + 1..])
}

test "once a clerk has confirmed a trip, a wrong order against it misdelivers no letter in any story" {
  set_time_limit(120s)
  moves = each(1..=4)
  story = each_story(moves)
  if story.trips.size < moves { return }  // It's tried as a shorter story.

  for at, trip in story.trips {
    is_missed = trip.subject == riveras and story.whereabouts(ann, at).place != trip.from
    for to in four_places.filter(place => place.name != trip.to) {
      for start in 0..=at + 1 {
        wrong = move("W", trip.from, to.name, start, trip.subject)
        journal = journal_with(story.with_dispute_settled(at, wrong))
        for resident in [ann, ben] {
          now = story.whereabouts(resident, story.today)
          for address in now.route {
            answer = answer_ignoring_other_holds(journal, address, resident, story.today)
            expect answer == now.place or (answer == "disputed" and resident == ann and is_missed)
          }
        }
      }
    }
  }
}

test "while a wrong order disputes a trip, or holds it in a loop, Ann's letters reach her or are held" {
  set_time_limit(120s)
  moves = each(1..=4)
  story = each_story(moves)
  if story.trips.size < moves { return }  // It's tried as a shorter story.

  now = story.whereabouts(ann, story.today)
  for trip in story.trips {
    disputing = four_places.filter(to => to.name != trip.to).map(to => Form { ..trip, to: to.name })
    for wrong in disputing + [Form { ..trip, from: trip.to, to: trip.from }] {
      known = entered(story.forms) + entered([Form { ..wrong, number: "W" }], station: 1)
      journal = journal_with(known)
      letter = Letter { resident: ann, address: wrong.from, date: day(story.today) }
      if not route_letter(journal, letter).named_orders().has(known[known.size - 1]) { continue }
      for address in now.route {
        passage = sort_letter(journal, Letter { ..letter, address })
        expect passage.destination() is none or passage.destination() == now.place
      }
    }
  }
}

test "the household fetches Ann, and takes her where it once lived without her" {
  check_story([
    Trip { is_personal: true, to: :d },
    Trip { to: :b },
    Trip { to: :a },
    Trip { to: :d },
    Trip { to: :b },
  ])
}

test "the household moves twice during Ann's holiday, and she joins it afterward" {
  check_story([
    Trip { to: :b },
    Trip { is_personal: true, to: :d, nights: 5 },
    Trip { to: :a },
    Trip { to: :c },
  ])
}

test "the household's holiday at its old home doesn't bring Ann back there" {
  check_story([Trip { is_personal: true, to: :d }, Trip { to: :b }, Trip { to: :a, nights: 5 }])
}

test "the household can't fetch Ann from an address that she gave by mistake" {
  check_story([Trip { is_personal: true, to: :d, mistake: :b }, Trip { to: :b }, Trip { to: :a }])
}

test "a stay that was filed wrongly doesn't make a visit of the household's time with Ann" {
  check_story([
    Trip { is_personal: true, to: :b },
    Trip { to: :d, wait: 0 },
    Trip { is_personal: true, to: :d, wait: 0 },
    Trip { to: :b, nights: 1 },
    Trip { to: :d, wrong_nights: 1 },
    Trip { to: :b },
  ])
  check_story([
    Trip { is_personal: true, to: :b },
    Trip { to: :c, nights: 0, mistake: :b, wrong_nights: 9 },
    Trip { to: :b },
    Trip { to: :a },
  ])
  check_story([
    Trip { is_personal: true, to: :c },
    Trip { to: :b, wait: 0, nights: 2 },
    Trip { is_personal: true, to: :a },
    Trip { to: :a, wrong_nights: 1 },
    Trip { to: :b },
  ])
}

test "Ann moves out on a day when the household moves and goes on holiday" {
  check_story([
    Trip { to: :b },
    Trip { is_personal: true, to: :d, mistake: each(none, some(Place.a)) },
    Trip { to: :a, wait: 0 },
    Trip { to: :c, wait: 0, nights: 5 },
  ])
}

test "the household can't fetch Ann from a place that she left on the day that she got there" {
  check_story([
    Trip { is_personal: true, to: :b },
    Trip { is_personal: true, to: :d, wait: 0, nights: 9 },
    Trip { to: :b },
    Trip { to: :c },
    Trip { to: :a },
  ])
}

test "Ann moves to where the household has been, which only looks like a loop with two homes" {
  check_story([
    Trip { is_personal: true, to: :b },
    Trip { to: :c },
    Trip { to: :a },
    Trip { is_personal: true, to: :c },
  ])
}

// In some of these, letters to the household's new home stay there, and that home is on a loop.
test "Ann's letters reach her where the household has been, whatever three moves follow" {
  story = story_of([
    Trip { is_personal: true, to: :b },
    Trip { to: :d },
    Trip { to: :c },
    Trip { is_personal: true, to: :d },
  ])
  story.check_every_sequel([Trip {}], 3, places: Place.all)
}

test "where a true story looks like a loop with two homes, only the wrong home's letters are held" {
  story = story_of([
    Trip { is_personal: true, to: :b },
    Trip { to: :d },
    Trip { to: :c },
    Trip { is_personal: true, to: :d },
    Trip { to: :b },
    Trip { to: :e },
    Trip { to: :c },
  ])
  expect final_answer(entered(story.forms), each("a", "b", "d")) == "d"
  expect final_answer(entered(story.forms), each("c", "e")) == "loop"
}

test "a tangled story is held as a loop" {
  trips = [
    Trip { is_personal: true, to: :b },
    Trip { to: :c },
    Trip { to: :a },
    Trip { to: :b, wait: 0 },
    Trip { to: :d, wait: 0 },
    Trip { to: :c },
  ]
  check_story(trips)
  expect final_answer(entered(story_of(trips).forms), "a") == "loop"
}
