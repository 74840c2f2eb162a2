// A rhythm as a file, for one teacher to send to another.
import json { Json }
import ./rhythm { Rhythm }

// Every field of a Rhythm has a default, so without this wrapper any JSON object would open as one.
data RhythmFile { heart_rhythm: Rhythm }
RhythmFile is Json { is_saved = true }

pub fn write(rhythm: Rhythm) -> Text { json.encode(RhythmFile { heart_rhythm: rhythm }) }

pub fn parse(text: Str) -> Rhythm? { json.try_decode<RhythmFile>(text)?.heart_rhythm }

test "a rhythm reads back as it was written" (rhythm: Rhythm) {
  expect parse(write(rhythm)) == rhythm
}

expect parse(`{"name":"something else"}`) is none
expect parse(`{"heart_rhythm":{"impulses":[{"tier":"atria","at":5}]}}`) is not none
expect parse(`{"heart_rhythm":{"impulses":[{"tier":"atria","at":-5}]}}`) is none
