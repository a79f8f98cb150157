import file_details
import system { FakeDisk }
import ./helpers { twice_file }
import ./puzzle_file

with Fs, Disk, FileInfo, FileControl = FakeDisk.new()

fn enroll(student: Str) {
  Fs.files["class/{student}.save"] = save_format.encode(Saved {})
}

fn on_twice(title: Str = "Twice") -> Report {
  on_class("class", [puzzle_file.parse(twice_file.replace("Twice", title))])
}

test "students come in order of name, whatever its case or accents" {
  names = ["", ".x", "Ann", "ann", "ann b", "ann-b", "ann.save", "bo", "Émile", "eva", "Zed"]
  for name in reverse names { enroll(name) }
  expect on_twice().text.lines()[1..].map(line => line.cut(',').0) == names
}

test "a field is quoted just if it has a comma, a quote or a line break" {
  (name, field) = each(
    ("Lee, Di", `"Lee, Di"`),
    (`A "B"`, `"A ""B"""`),
    ("a\nb", "\"a\nb\""),
    ("a\rb", "\"a\rb\""),
    (" O'Hara; -1 ", " O'Hara; -1 "),
  )

  enroll(name)
  expect on_twice(`"x", y`)
    == Report { text: "student,puzzle,status,hints\n{field},\"\"\"x\"\", y\",new,0\n" }
}

test "a folder with no save files is an error, and other files and subfolders don't count" {
  expect on_twice() == Report { complaints: ["class: no such file or folder"] }
  for name in ["notes.txt", "ann.save.bak", "old.save/ann.save"] { Fs.files["class/{name}"] = [] }
  expect on_twice() == Report { complaints: ["class: this folder has no .save files"] }
}

test "each file that can't be used is named, and the others are reported" {
  for student in ["a", "d"] { enroll(student) }
  file_details.chmod("class/a.save", 0)
  Fs.files["class/b.save"] = []
  file_details.make_symlink("gone", "class/c.save")
  expect on_twice() == Report {
    text: "student,puzzle,status,hints\nd,Twice,new,0\n",
    complaints: [
      "class/a.save: access is denied",
      "class/b.save: this isn't a save file",
      "class/c.save: no such file or folder",
    ],
  }
}
