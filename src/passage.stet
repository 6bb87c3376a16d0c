// The lines that a reader is given about some of one source's records.
part proofs/passage

import ./log_format { Entry }
import ./notice { Loss, Notice, gone_text }
import ./raw { notices_in, texts_in }
import ./source { Name }
import ./verdicts { Span }

type Subject =
  | records(texts: List<List<u8>?>)  // One that the reader's search doesn't select has no text.
  | notice(Loss)
  | ruled_out  // They're gone, but the search couldn't have selected them.

// Accounts for the records from number `after + 1` to number `last`. Those that it has all arrived
// at one `time`. If they're gone, that's empty, so that the passage sorts first.
pub type Passage {
  pub readonly name: Name,
  pub readonly time: List<u8>,
  pub readonly after: Size,
  pub readonly last: Size,
  subject: Subject,
}
  claim @after < @last
  claim match @subject {
    :records(texts) => texts.size == @last - @after
    :notice(_) | :ruled_out => @time.is_empty()
  }

// Shows each of its selected records once and in order, or else names just those as gone.
pub spec fn Passage.text(self) -> [u8] {
  match @subject {
    :records(texts) => records_shown(@name, @time, @after, texts)
    :notice(loss) => gone_text(@name, @after, @last, loss)
    :ruled_out => []
  }
}

pub spec fn Passage.is_ruled_out(self) -> Bool { @subject is :ruled_out }

pub fn Passage.is_notice(self) -> Bool { @subject is :notice(_) }

spec fn records_shown(name: [u8], time: [u8], after: Int, texts: [List<u8>?]) -> [u8] {
  newest = texts.last() else return []
  label = time + " " + name + " " + signed_decimal(after + texts.size) + " "
  records_shown(name, time, after, texts[..texts.size - 1])
    + if newest is some(text) { lines_shown(label, text.parts('\n')) } else { [] }
}

spec fn lines_shown(label: [u8], lines: [[u8]]) -> [u8] {
  line = lines.last() else return []
  marker = if lines.size == 1 { "| " } else { "+ " }
  lines_shown(label, lines[..lines.size - 1]) + label + marker + line + "\n"
}

// The texts of its records, with none for each that it doesn't show.
pub spec fn Passage.records(self) -> [List<u8>?] {
  if @subject is :records(texts) { texts } else { [] }
}

pub fn Passage.notice(name: Name, after: Size, last: Size, loss: Loss) -> Passage {
  require after < last

  Passage { name, time: [], after, last, subject: :notice(loss) }
}

pub fn Passage.of(name: Name, entry: Entry, is_selected: Bool) -> Passage {
  require entry.number > 0
  claim result.name == name and result.after == entry.number - 1 and result.last == entry.number
  claim result.time == entry.time and result.records() == [text_if(is_selected, entry)]

  Passage {
    name,
    time: entry.time,
    after: entry.number - 1,
    last: entry.number,
    subject: :records([text_if(is_selected, entry)]),
  }
}

fn text_if(is_selected: Bool, entry: Entry) -> List<u8>? {
  if is_selected { entry.text } else { none }
}

// Adds the next record, which arrived at the same time.
pub fn Passage.add(edit self, entry: Entry, is_selected: Bool) {
  proved require entry.number == @last + 1 and entry.time == @time and not entry.time.is_empty()
  claim @name == old @name and @after == old @after and @last == entry.number
  claim @records() == (old self).records() + [text_if(is_selected, entry)]

  match edit @subject {
    :records(texts) => texts.push(text_if(is_selected, entry))
    :notice(_) | :ruled_out => panic("a notice has no time")
  }

  @last = entry.number
}

// Says which of its records are selected, up to number `last`.
pub fn Passage.add_spans_to(self, edit spans: List<Span>, last: Size) {
  :records(texts) = @subject else return
  for at, text in texts {
    (after, is_selected) = (@after + at, text is not none)
    if after >= last { return }
    if spans.last() is some(span) and span.last == after and span.is_selected == is_selected {
      spans[spans.size - 1].last += 1
    } else {
      spans.push(Span { after, last: after + 1, is_selected })
    }
  }
}

pub fn Passage.rule_out(edit self) {
  require @is_notice()

  @subject = :ruled_out
}

// The text can be 100 times the size of the records, so it isn't made until a page needs it.
pub fn Passage.add_to(self, edit page: List<u8>) {
  claim page == old page + @text()
  claim if not @is_ruled_out() and @records().all(text => text is not none) {
    page.size > (old page).size
  }

  match @subject {
    :records(texts) => for at, record in texts {
      if record is some(text) { add_lines(edit page, @name, @time, @after + at + 1, text) }
    }
    :notice(loss) => Notice.gone(@name, @after, @last, loss).add_to(edit page)
    :ruled_out => {}
  }
}

// Every line gets a prefix, so that no text can pass for a notice or for another source's record.
fn add_lines(edit text: List<u8>, name: Name, time: [u8], number: Size, record: [u8]) {
  spec prefix = time + " " + name + " " + signed_decimal(number) + " "
  spec lines = record.parts('\n')
  claim text == old text + lines_shown(prefix, lines) and text.size > (old text).size

  label = " {name} {number} "
  var marker = "| "
  for line in record.split('\n') {
    spec done = lines.size - _rest.remaining().size

    invariant 0 <= done and _rest.remaining() == lines[done..]
    invariant marker == if done == 0 { "| " } else { "+ " }
    invariant text == old text + lines_shown(prefix, lines[..done])

    text.extend(time)
    text.extend(label)
    text.extend(marker)
    text.extend(line)
    text.push('\n')
    marker = "+ "
  }
}
