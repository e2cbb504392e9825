// The story with | at the cursor, and each roll as its id in angle brackets.
fn Editor.shown(self) -> Text {
  "{spelled(@story, 0, @cursor)}|{spelled(@story, @cursor, @story.text.size)}"
}

fn spelled(written: Story, from: Size, to: Size) -> Text {
  var text = ""
  for piece in written.pieces(from, to) {
    match piece {
      :words(words) => text.add(words)
      :roll(id) => text.add("<{id}>")
    }
  }

  text
}

// Types a key at a time. Each * is a new roll.
fn typed(keys: Str) -> Editor {
  var editor = Editor.new(Story.new())
  for key in keys.chars {
    editor.run(:write("{key}"))
    if key == '*' {
      editor.place_roll(editor.cursor - 1, editor.cursor, editor.story.places.size)
    }
  }

  editor
}

fn after(keys: Str, commands: [Command]) -> Text {
  var editor = typed(keys)
  for command in commands { editor.run(command) }
  editor.shown()
}

test "rolls stay put while the words around them are rewritten" {
  expect after("a * b *", [:move(:story_start), :delete(:word_right), :write("Then")])
    == "Then| <0> b <1>"
}

test "a roll is deleted whole, and so is a letter with an accent" {
  expect after("a *", [:delete(:left)]) == "a |"
  expect after("cafe\u{301}", [:delete(:left)]) == "caf|"
  expect after("é*", [:move(:story_start), :move(:right), :delete(:right)]) == "é|"
}

test "deleting a word stops at a roll" {
  expect after("a*th ", [:delete(:word_left)]) == "a<0>|"
  expect after("a* ", [:delete(:word_left)]) == "a|"
  expect after("a*b", [:move(:story_start), :delete(:word_right)]) == "|<0>b"
}

test "undo takes back a word or a roll at a time" {
  expect after("one two", [:undo]) == "one |"
  expect after("a *", [:undo]) == "a *|"
  expect after("a *", [:undo, :redo]) == "a <0>|"
  expect after("a *", [:undo, :write("!"), :redo]) == "a *!|"
}

test "a paste can't forge a roll" { expect after("", [:write("a\x1a\tb\r\nc\x1b")]) == "a b\nc|" }

test "gaps keep their order, whichever way the rolls are deleted" {
  var editor = typed("* and *")
  is_forward = each(false, true)
  if is_forward { editor.run(:move(:story_start)) }
  for _ in 0..7 {
    editor.run(:delete(if is_forward { :right } else { :left }))
  }

  expect editor.story.places.map(place => (place.roll, place.is_present))
    == [(0, false), (1, false)]
}

type Step = write(Text) | move(Motion) | delete(Motion) | roll | undo | redo

test "any edits leave a sound story, and can all be undone and redone" (steps: List<Step>) {
  var editor = Editor.new(Story.new()), roll_count = 0
  for step in steps {
    match step {
      :write(text) => editor.run(:write(text))
      :move(motion) => editor.run(:move(motion))
      :delete(motion) => editor.run(:delete(motion))
      :undo => editor.run(:undo)
      :redo => editor.run(:redo)
      :roll => {
        editor.place_roll(editor.cursor, editor.cursor, roll_count)
        roll_count += 1
      }
    }

    expect editor.story.is_sound(roll_count)
  }

  finished = spelled(editor.story, 0, editor.story.text.size)
  change_count = editor.undo_changes.size
  for _ in 0..change_count { editor.run(:undo) }
  expect editor.story.text == ""
  for _ in 0..change_count { editor.run(:redo) }
  expect spelled(editor.story, 0, editor.story.text.size) == finished
}
