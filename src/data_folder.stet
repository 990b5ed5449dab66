// Where each file is kept in the data folder:
//
//     ID.json                    one for each call
//     students/PHONE.arrival     when a student's latest call came
//     students/HASH/PHONE.json   a student's attempts at one lesson
import codec
import io
import sha256
import ./phone { Phone }

pub data DataFolder { path: Path }

// The id comes from the network, and encoding it makes any id one plain file name.
pub fn DataFolder.session_file(self, id: Str) -> Path { "{@path}/{id.percent_encode()}.json" }

pub fn DataFolder.students_folder(self) -> Path { "{@path}/students" }

pub fn DataFolder.arrival_file(self, phone: Phone) -> Path {
  "{@students_folder()}/{phone.text()}.arrival"
}

// A title can be of any length, so its hash names the lesson's folder.
pub fn DataFolder.lesson_folder(self, title: Str) -> Path {
  "{@students_folder()}/{codec.hex(sha256.sha256(title))}"
}

// Each student has a file of their own, so that a reply reads nobody else's.
pub fn DataFolder.student_file(self, title: Str, phone: Phone) -> Path {
  "{@lesson_folder(title)}/{phone.text()}.json"
}

// Returns the students who have a file for the lesson, in the order of their printed numbers.
pub fn DataFolder.list_students(self, title: Str) -> List<Phone> {
  names = io.list_names(@lesson_folder(title)) catch io.Error { reason: :missing, .. } {
    // These folders are made by the first call that needs them, but a broken link is lost data.
    for path in [@path, @students_folder(), @lesson_folder(title)] {
      if is_broken_link(path) { fail io.error(path, :missing) }
    }

    []
  }

  // A save that was cut short may have left a file with another kind of name.
  phones = names.filter_map(name => {
    phone = try Phone.read(try name.strip_suffix(".json"))
    if name == "{phone}.json" { phone } else { none }
  })

  phones.sorted_by(phone => phone.text())
}

fn is_broken_link(path: Path) -> Bool { io.exists(path) and io.stat(path) is none }
