// A link's open questions, and its short replies to the other side's.

import ./frames { Body, Frame, Question }

pub type Questions {
  open: Map<Question, Asked> = Map(),
  unasked: Deque<Question> = Deque(),
  // These are in the order that they were asked. Some have been closed since.
  asked: Deque<(Question, Int)> = Deque(),
  // Each frame that's ready to go, with the question whose last frame it is.
  ready: Deque<(Frame, Question?)> = Deque(),
}

type Asked = not_yet | in_packet(Int)

pub fn Questions.new() -> Questions { Questions {} }

pub fn Questions.are_all_closed(self) -> Bool { @open.is_empty() }
pub fn Questions.are_all_sent(self) -> Bool { @unasked.is_empty() and @ready.is_empty() }

// Returns false if the question is open already.
pub fn Questions.ask(edit self, question: Question) -> ignorable Bool {
  if @open.has(question) { return false }
  @enqueue(question)
  true
}

fn Questions.enqueue(edit self, question: Question) {
  @open[question] = :not_yet
  @unasked.push_back(question)
}

pub fn Questions.reply(edit self, take frame: Frame) { @ready.push_back((frame, none)) }

// Returns whether the question was open.
pub fn Questions.close(edit self, question: Question) -> ignorable Bool {
  asked = @open.swap_remove(question) else return false

  // This want would have been the answer to an offer, which now needs another.
  if asked is :not_yet and question is :want(name) and name is :message(_, _, _) {
    @reply(:settled(:offer(name)))
  }

  true
}

pub fn Questions.ask_again(edit self, lost_up_to: Int) {
  while @asked.first() is some((question, number)) and number <= lost_up_to {
    if @open.get(question) == :in_packet(number) { @enqueue(question) }
    @asked.pop_front()
  }
}

// A question is only put into words when its turn comes, and is closed if it then needs none.
pub fn Questions.fill(
  edit self,
  edit body: Body,
  packet_number: Int,
  words: fn(Question) -> List<Frame>,
) {
  loop {
    while @ready.first() is some((frame, ending)) {
      if not body.add(frame) { return }
      if ending is some(question) and @open.has(question) {
        @open[question] = :in_packet(packet_number)
        @asked.push_back((question, packet_number))
      }

      @ready.pop_front()
    }

    question = @unasked.pop_front() else return
    if @open.get(question) != :not_yet { continue }
    said = words(question)
    if said.is_empty() { @close(question) }
    for i, frame in said {
      @ready.push_back((frame, if i == said.size - 1 { question } else { none }))
    }
  }
}
