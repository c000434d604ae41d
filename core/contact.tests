import ./headers { Activity }

fn Contact.says(edit self, activity: Activity, body: [u8] = []) -> Header? {
  contents = try @speak(Status { total: 7, activity }, body, 100)
  (header, _) = headers.decode(contents) else panic("a header reads back")
  header
}

fn Contact.must_say(edit self, activity: Activity, body: [u8] = []) -> Header {
  @says(activity, body) else panic("it had nothing to say")
}

fn chat(edit ship: Contact, edit home: Contact) {
  for _ in 0..5 {
    if ship.says(:idle) is some(header) { _ = home.hear(header) }
    if home.says(:idle) is some(header) { _ = ship.hear(header) }
  }
}

fn acquainted() -> (Contact, Contact) {
  var ship = Contact.new(1), home = Contact.new(1)
  chat(edit ship, edit home)
  (ship, home)
}

test "two sides agree and fall silent, even after one restarts with any number" {
  var (ship, home) = acquainted()
  home = Contact.new(each(0, 1, 2))
  expect not home.peer.seems_to_hold(7)
  chat(edit ship, edit home)
  expect ship.peer.seems_to_hold(7) and home.peer.seems_to_hold(7)
  expect ship.says(:idle) is none and home.says(:idle) is none
  expect ship.hear(home.must_say(:waiting, "?")) and home.hear(ship.must_say(:waiting, "?"))
}

test "shuffled questions are each answered once" {
  var (ship, home) = acquainted()
  (first, second) = (ship.must_say(:sending, "1"), ship.must_say(:waiting, "2"))
  expect [second, first, first, second].map(header => home.hear(header))
    == [true, true, false, false]
}

test "a retry's repeat of the last body only counts if that was lost" {
  var (ship, home) = acquainted()
  (original, is_lost) = (ship.must_say(:waiting, "?"), each(false, true))
  if not is_lost { _ = home.hear(original) }
  ship.try_again()
  expect home.hear(ship.must_say(:waiting)) == is_lost
  expect not home.hear(original)
}

test "a question isn't lost until someone tries again and the other side has finished" {
  var (ship, home) = acquainted()
  question = ship.must_say(:waiting, "?")
  _ = home.hear(question)
  _ = ship.hear(home.must_say(:idle, "an answer that overtook the rest"))
  expect ship.lost_up_to() < question.number
  home.try_again()
  _ = ship.hear(home.must_say(:sending, "more"))
  expect ship.lost_up_to() < question.number
  _ = ship.hear(home.must_say(:idle, "the last"))
  expect ship.lost_up_to() == question.number
}

test "a new link doesn't go by a packet that was meant for an earlier one" {
  var (ship, home) = acquainted()
  home = Contact.new(each(0, 1, 2))
  expect not home.hear(ship.must_say(:waiting, "?")) and not home.peer.seems_to_hold(7)
}
