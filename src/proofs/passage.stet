// The proof that `read --raw` gets back just what was written, whatever that looks like.
part of passage

// Each selected record's bytes, and a newline.
spec fn written(texts: [List<u8>?]) -> [u8] {
  newest = texts.last() else return []
  written(texts[..texts.size - 1]) + if newest is some(text) { text + "\n" } else { [] }
}

spec fn has_no_mark(label: [u8]) -> Bool {
  every byte in label { byte != '|' and byte != '+' and byte != '\n' }
}

spec fn is_label(label: [u8]) -> Bool { has_no_mark(label) and label.size > 0 and label[0] != '-' }

pub proof fn a_time_begins_a_label(now: Moment) { claim is_label(log_format.stamp_of(now)) }

// `rest` is the remainder of the page.
pub proof fn raw_text_is_what_was_written(passage: Passage, rest: [u8]) {
  require passage.records().is_empty() or is_label(passage.time)
  claim texts_in(passage.text() + rest) == written(passage.records()) + texts_in(rest)
  claim notices_in(passage.text() + rest)
    == if passage.subject is :notice(_) {
      passage.text() + notices_in(rest)
    } else {
      notices_in(rest)
    }

  match passage.subject {
    :records(texts) => records_unlabeled(passage.name, passage.time, passage.after, texts, rest)
    :notice(loss) => {
      line = gone_text(passage.name, passage.after, passage.last, loss)
      first_line(line[..line.size - 1], rest)
    }
    :ruled_out => {}
  }
}

proof fn records_unlabeled(name: [u8], time: [u8], after: Int, texts: [List<u8>?], rest: [u8]) {
  require has_no_mark(name), is_label(time)
  claim texts_in(records_shown(name, time, after, texts) + rest) == written(texts) + texts_in(rest)
  claim notices_in(records_shown(name, time, after, texts) + rest) == notices_in(rest)

  newest = texts.last() else return
  label = time + " " + name + " " + signed_decimal(after + texts.size) + " "
  earlier = texts[..texts.size - 1]
  if newest is some(text) {
    lines_unlabeled(label, text.parts('\n'), rest)
    records_unlabeled(name, time, after, earlier, lines_shown(label, text.parts('\n')) + rest)
  } else {
    records_unlabeled(name, time, after, earlier, rest)
  }
}

proof fn lines_unlabeled(label: [u8], lines: [[u8]], rest: [u8]) {
  require is_label(label), lines.size > 0, every line in lines { not line.has('\n') }
  claim texts_in(lines_shown(label, lines) + rest) == lines.join("\n") + "\n" + texts_in(rest)
  claim notices_in(lines_shown(label, lines) + rest) == notices_in(rest)

  line = lines[lines.size - 1]
  marker = if lines.size == 1 { "| " } else { "+ " }
  line_unlabeled(label, marker, line, rest)
  if lines.size > 1 {
    lines_unlabeled(label, lines[..lines.size - 1], label + marker + line + "\n" + rest)
  }
}

proof fn line_unlabeled(label: [u8], marker: [u8], line: [u8], rest: [u8]) {
  require is_label(label), marker == "| " or marker == "+ ", not line.has('\n')
  claim texts_in(label + marker + line + "\n" + rest) == line + "\n" + texts_in(rest)
  claim notices_in(label + marker + line + "\n" + rest) == notices_in(rest)
}

proof fn first_line(line: [u8], rest: [u8]) {
  require not line.has('\n')

  spec page = line + "\n" + rest
  claim page.find('\n') == line.size
  claim page[..line.size + 1] == line + "\n" and page[line.size + 1..] == rest
}
