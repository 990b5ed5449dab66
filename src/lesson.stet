// Reads a lesson file, whose format is a small part of Markdown.
import unicode

const tab_width = 4

// What a language's name is made of, as in python3, c++ or objective-c.
const language_chars = ascii_set_where(c => c.is_letter() or c.is_digit() or "+#-_".has(c))

// The lines of an exercise are its prose and its code together, each with its indentation. An
// exercise with no choices takes a typed answer.
pub data Exercise { name: Text, lines: List<Text> = [], choices: List<Text> = [] }
pub data Lesson { title: Text, introduction: List<Text> = [], exercises: List<Exercise> = [] }

// Answers are recorded by name, so two exercises with one name would lose each other's.
pub spec fn has_distinct_names(exercises: [Exercise]) -> Bool {
  every at, exercise in exercises {
    every earlier in exercises[..at] { earlier.name != exercise.name }
  }
}

pub table Problem    | message: LogLine {
  no_title           | "a lesson has to begin with \"# \" and its title"
  no_exercises       | "the lesson has no exercises, which begin with \"## \" and a name"
  no_name            | "the exercise has no name"
  repeated_name      | "an earlier exercise has the same name"
  no_question        | "the exercise has no text before its choices"
  empty_choice       | "the choice is empty"
  stray_choice       | "a choice has to be inside an exercise"
  text_after_choices | "an exercise's choices have to come last"
  unclosed_code      | "this block of code is never closed"
  text_on_fence      | "only a language's name can follow the backticks, and code goes below"
  control_character  | "a phone can't show the control character in this line"
  indented_marker    | "remove the indentation before \"-\" or \"##\", or put the line in a block of code"
  odd_space          | "replace the special space after \"-\" or \"##\" with a plain one"
  tilde_fence        | "code goes between lines of three backticks, so use those in place of the tildes"
}

pub data Mistake { line_number: Int, problem: Problem }

// Phones have no tab stops, so a tab becomes the spaces that an editor would show.
fn expand_tabs(line: Str) -> Text {
  var expanded = "", column = 0
  for char in line.chars {
    if char == '\t' {
      width = tab_width - column % tab_width
      expanded.add(" ".repeat(width))
      column += width
    } else {
      expanded.push_char(char)
      column += 1
    }
  }

  expanded
}

// Pasted code may be indented with no-break spaces, and wrapping repeats only plain ones.
fn with_plain_indentation(line: Str) -> Text {
  (indent, text) = unicode.split_prefix_where(line, char => char.is_space())
  if text.is_empty() { "" } else { " ".repeat(indent.char_count()) + text }
}

// Returns what follows a marker such as "##", if the line begins with it as a whole word.
fn after_marker(line: Str, marker: Str) -> Str? {
  from line

  (first_word, rest) = line.cut(' ')
  if first_word == marker { rest else "" } else { none }
}

// Pasted text can also have spaces with no width, which Unicode doesn't count as white space.
fn is_spacing(char: Char) -> Bool {
  char.is_space() or char is '\u{200b}' | '\u{2060}' | '\u{feff}'
}

// Says what's wrong with a line of text that looks like a choice, an exercise or a fence.
fn find_slip(line: Str) -> Problem? {
  (indent, text) = unicode.split_prefix_where(line, is_spacing)
  if text.starts_with("~~~") { return :tilde_fence }
  (first_word, _) = unicode.split_prefix_where(text, char => not is_spacing(char))
  if first_word != "-" and first_word != "##" { return none }
  if indent.is_empty() { :odd_space } else { :indented_marker }
}

// A line that begins with three backticks or more, after `depth` spaces.
type Fence { line_number: Int, depth: Int, width: Int, label: Text }

fn read_fence(line: Str, line_number: Int) -> Fence? {
  unindented = line.trim_start()
  label = unindented.trim_start_chars("`")
  width = unindented.size - label.size
  if width < 3 { return none }
  Fence { line_number, depth: line.size - unindented.size, width, label: label.trim() }
}

// Backticks that are fewer than the opening ones, or are indented further, belong to the code.
fn Fence.encloses(self, other: Fence) -> Bool { other.width < @width or other.depth > @depth }

fn Fence.unclosed(self) -> Mistake {
  Mistake { line_number: @line_number, problem: :unclosed_code }
}

type Parser {
  lesson: Lesson,
  names: Set<Text> = Set(),
  exercise_line_number: Int = 0,
  // The line that opened the block of code that's being read.
  opening: Fence? = none,
}
  claim has_distinct_names(@lesson.exercises)
  claim every exercise in @lesson.exercises { @names.has(exercise.name) }
  // Only the exercise that's being read can still be without its question.
  claim every at, exercise in @lesson.exercises {
    at + 1 == @lesson.exercises.size or not exercise.lines.is_empty()
  }

fn Parser.read_line(edit self, line: Str, line_number: Int) {
  if @opening is some(opening) {
    @read_code(opening, line, line_number)
  } else if read_fence(line, line_number) is some(fence) {
    @open_code(fence)
  } else if after_marker(line, "##") is some(name) {
    @start_exercise(name.trim(), line_number)
  } else if after_marker(line, "-") is some(choice) {
    @add_choice(choice, line_number)
  } else if find_slip(line) is some(problem) {
    fail Mistake { line_number, problem }
  } else if not line.is_empty() {
    @add_text(line, line_number)
  }
}

// The label isn't shown, so any code in it would be lost.
fn Parser.open_code(edit self, take fence: Fence) {
  if not fence.label.trim_chars(language_chars).is_empty() {
    fail Mistake { line_number: fence.line_number, problem: :text_on_fence }
  }

  @opening = fence
}

fn Parser.read_code(edit self, opening: Fence, line: Str, line_number: Int) {
  if read_fence(line, line_number) is some(fence) and not opening.encloses(fence) {
    // Only an opening fence has a label, so this one begins the next block.
    if not fence.label.is_empty() { fail opening.unclosed() }
    @opening = none
  } else {
    @add_text(line, line_number)
  }
}

fn Parser.start_exercise(edit self, name: Str, line_number: Int) {
  @end_exercise()
  if name.is_empty() { fail Mistake { line_number, problem: :no_name } }
  if @names.has(name) { fail Mistake { line_number, problem: :repeated_name } }
  @names.add(name)
  @lesson.exercises.push(Exercise { name })
  @exercise_line_number = line_number
}

fn Parser.end_exercise(self) {
  if @lesson.exercises.last() is some(exercise) and exercise.lines.all(line => line.is_empty()) {
    fail Mistake { line_number: @exercise_line_number, problem: :no_question }
  }
}

fn Parser.add_text(edit self, line: Str, line_number: Int) {
  edit exercise = @lesson.exercises.last() else return @lesson.introduction.push(line)
  if not exercise.choices.is_empty() { fail Mistake { line_number, problem: :text_after_choices } }
  exercise.lines.push(line)
}

fn Parser.add_choice(edit self, choice: Str, line_number: Int) {
  edit exercise = @lesson.exercises.last() else fail Mistake { line_number, problem: :stray_choice }
  if choice.is_empty() { fail Mistake { line_number, problem: :empty_choice } }
  exercise.choices.push(choice)
}

fn showable_line(line: Str, line_number: Int) -> Text {
  expanded = expand_tabs(line.trim_end())
  if expanded.has_controls() { fail Mistake { line_number, problem: :control_character } }
  with_plain_indentation(expanded)
}

pub fn parse(source: Str) -> Lesson {
  claim if succeeds { has_distinct_names(result.exercises) }
  claim if succeeds {
    every exercise in result.exercises { not exercise.lines.is_empty() }
  }

  lines = source.lines()
  title_at = lines.find_where(line => not line.is_blank()) else 0
  no_title = Mistake { line_number: title_at + 1, problem: :no_title }
  title_line = showable_line(lines.get(title_at) else fail no_title, title_at + 1)
  title = after_marker(title_line, "#") else fail no_title
  if title.is_empty() { fail no_title }

  var parser = Parser { lesson: Lesson { title: title.trim() } }
  for at in title_at + 1..lines.size { parser.read_line(showable_line(lines[at], at + 1), at + 1) }

  if parser.opening is some(opening) { fail opening.unclosed() }
  parser.end_exercise()
  if parser.lesson.exercises.is_empty() {
    fail Mistake { line_number: lines.size, problem: :no_exercises }
  }

  take parser.lesson
}
