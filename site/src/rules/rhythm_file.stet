// A rhythm as a file, for one teacher to send to another.
import json { Json }
import ./rhythm { Pathway, Rhythm }

// Every field of a Rhythm has a default, so without this wrapper any JSON object would open as one.
data RhythmFile { heart_rhythm: Rhythm }
RhythmFile is Json { is_saved = true }

pub fn write(rhythm: Rhythm) -> Text { json.encode(RhythmFile { heart_rhythm: rhythm }) }

pub fn parse(text: Str) -> Rhythm? { json.try_decode<RhythmFile>(text)?.heart_rhythm }

test "a rhythm reads back as it was written" (rhythm: Rhythm) {
  expect parse(write(rhythm)) == rhythm
}

expect parse(`{"name":"something else"}`) is none
expect parse(`{"heart_rhythm":{"impulses":[{"tier":"atria","at":5}]}}`) is not none
expect parse(`{"heart_rhythm":{"impulses":[{"tier":"atria","at":-5}]}}`) is none
expect parse(`{"heart_rhythm":{"impulse":[{"tier":"atria","at":5}]}}`) == Rhythm {}

test "an older file has no pauses, and one whose pauses break a limit is refused" {
  expect parse(`{"heart_rhythm":{"title":"Old"}}`) == Rhythm { title: "Old", pauses: [] }
  for (from, to, is_read) in [
    (21, 30, true), (20, 30, false), (30, 30, false), (30, 10_000, false),
  ] {
    pauses =
      json.fill(`[{"tier":"atria","from":10,"to":20},{"tier":"atria","from":?,"to":?}]`, from, to)
    expect (parse(`{"heart_rhythm":{"pauses":` + pauses + "}}") is not none) == is_read
  }
}

test "an older file has its pathway off, and one whose pathway breaks a limit is refused" {
  expect parse(`{"heart_rhythm":{"title":"Old"}}`)?.pathway
    == Pathway { ways: :off, delay: 30, recovery: 340 }
  expect parse(`{"heart_rhythm":{"pathway":{"delay":20}}}`) is not none
  expect parse(`{"heart_rhythm":{"pathway":{"delay":19}}}`) is none
}
