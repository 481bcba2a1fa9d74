import json
import ./made_up
import ./rehearsal { Rehearsal }
import ./samples { short_list }

fn faults_of(text: Str) -> List<Fault> {
  _ = read(text) catch refusal { return refusal.faults }
  []
}

fn names_in(text: Str) -> List<Text> { read(text).flat_map(booking => booking.members) }

test "the short list has five families, whatever ends its lines" {
  text = each("", "\u{feff}") + short_list.replace("\n", each("\n", "\r\n", "\r"))
  expect read(text) == [
    Booking { surname: "Silva", members: ["Ana", "Caio"], bus: 2 },
    Booking { surname: "", members: ["Bruno"], bus: 1 },
    Booking { surname: "Conceição", members: ["Ana", "Davi", "Elisa"], bus: 0 },
    Booking { surname: "", members: ["Ana; a prima"], bus: 3 },
    Booking { surname: "", members: ["Bruno"], bus: 4 },
  ]
}

test "the first row gives the separator and the columns, in any order, case or language" {
  text = each(
    "name,family,bus\nAna,Silva,7",
    "BUS\tFamily\t Name \n7\tSilva\tAna",
    "O\u{302}NIBUS;Rua, nº, bairro, cidade, CEP;\"nome\";FAMÍLIA\n07;A, 1;\u{a0}Ana ; \"Silva\" ",
    "Onibus,nome,FAMILIA\n7,Ana,Silva",
    "nome;familia;família;ônibus;onibus\nAna;Silva;Dias;7;8",
    "name,\"a;b;c;d;e\",family,bus,name\nAna,,Silva,7,Bia",
    "\n;;\nname;family;bus\n\n \nAna;Silva;7\n;;\n",
  )
  expect read(text) == [Booking { surname: "Silva", members: ["Ana"], bus: 6 }]
}

test "a tie between separators goes to the tab, and then to the semicolon" {
  expect names_in("name\tx;name;y,name\nAna\tx;Bia;y,Caio") == ["Ana"]
  expect names_in("name;x,name\nBia;x,Caio") == ["Bia"]
  expect faults_of(each("Nome, apelido;Família\nAna;Silva", "Nome; apelido\tFamília\nAna\tSilva"))
    == [:no_name_column]
}

test "misread rows are given in order, among the other faults" {
  expect faults_of("name;bus\n;1\nAna;13;;x\n\"Bia\tDias\"\nCaio\t\t;1; ;\"\"\nDavi;0\n\"Elisa")
    == [
      :no_name(2),
      :misread(3, :extra_cells),
      :no_such_bus(3, "13"),
      :misread(4, :tab_in_name),
      :no_such_bus(6, "0"),
      :unreadable(7),
    ]
}

test "a blank heading is still a column, and a list with one column has no others" {
  expect names_in("name;family;\nAna;Silva;paid") == ["Ana"]
  expect faults_of("name\nRita\tSilva\t3") == [:misread(2, :extra_cells)]
}

test "accents still tell one family from another" {
  expect read("nome;familia\nAna;Conceição\nBia;Conceicao").map(booking => booking.surname)
    == ["Conceição", "Conceicao"]
}

test "a name keeps its commas and its quotes" {
  expect names_in("Nome\nSilva, Ana\n\"Dias, Bia\"\nCaio; o primo")
    == ["Silva, Ana", "Dias, Bia", "Caio; o primo"]
  expect names_in("name,bus\nJosé \"Zé\" Dias\n\"Tico\" Lima,\n\"Rui \"\"R\"\"\"")
    == ["José \"Zé\" Dias", "\"Tico\" Lima", "Rui \"R\""]
}

test "a list needs a name column, and a passenger" {
  expect faults_of(each("", "Ana,Silva,1", "family;bus\nSilva;1")) == [:no_name_column]
  expect faults_of("name,bus\n,\n") == [:no_passengers]
}

test "a bus is a whole number from 1 to 12" {
  cell = each("0", "13", "-1", "1.5", "1 2", "x", "99999999999999999999")
  expect faults_of("name,bus\nAna,1\nBia,12\nCaio,{cell}") == [:no_such_bus(4, cell)]
}

test "a row's number counts blank rows, but not the lines inside a cell" {
  expect faults_of("\nname,notes\nAna,\"one\ntwo\"\n\n,\n,555") == [:no_name(6)]
}

test "a quote that's left open is a fault, and swallows no rows" {
  expect faults_of("name,bus\n,1\n\"Ana,1\nBia,2") == [:no_name(2), :unreadable(3)]
  expect faults_of("\"name,bus\nAna,1") == [:unreadable(1)]
}

test "a name, a family or a bus has one line, and another cell may have more if it has no separator" {
  heading = "name;family;bus;notes\n"
  cell = "\"" + each("1\n", "\r\n1", "1\r") + "\""
  for row in ["{cell};;;", "Ana;{cell};;", "Ana;;{cell};", "Ana;;;\"a;\nb\""] {
    expect faults_of("{heading}{row}\n;Silva") == [:misread(2, :runs_on), :no_name(3)]
  }

  expect names_in("{heading}Ana;;;{cell}\nBia;;;\"a,\tb\n\nc\"") == ["Ana", "Bia"]
}

test "a ditto mark at the end of a row can't swallow one that was pasted with tabs" {
  expect faults_of("name;phone\nCaio;\"\nRita\t\"\nDavi;1") == [:misread(2, :runs_on)]
}

test "a heading may have two lines, but can't swallow a row" {
  expect names_in("name;\"Phone\nnumber\"\nAna;1") == ["Ana"]
  expect faults_of("\nname;\"\nAna;\"\n;1") == [:misread(2, :runs_on), :no_name(3)]
}

// Every row of one to three cells, each of which is a word or a ditto mark.
fn ditto_rows(separator: Str) -> List<Text> {
  var rows: List<Text> = ["a", "\""]
  for shorter in 0..6 {
    rows += ["{rows[shorter]}{separator}a", "{rows[shorter]}{separator} \" "]
  }

  rows
}

test "wherever the ditto marks are, a list is refused or has a passenger for each row" {
  (separator, ending) = (each("\t", ";", ","), each("\n", "\r\n", "\r"))
  heading = each("name,x,y,z", "x,name,y,z", "x,y,name,z", "name,family,y,z")
  for first in ditto_rows(separator) {
    for second in ditto_rows(separator) {
      text = [heading.replace(",", separator), first, second, "a,a,a".replace(",", separator)].join(
        ending
      )
      names = names_in(text) catch _ { continue }
      expect (text, names.size) == (text, 3)
    }
  }
}

type Mark = Int where 0 <= it < 3
const marks: List<Text> = ["\t", ";", ","]

// A row as she might type it, with no quotes. Its address may have a separator in it, and it may
// have been pasted from a spreadsheet, with tabs.
data Typed { family: Mark, in_address: Mark?, is_pasted: Bool }

test "a list that's taken has the families and buses that she meant, and a tidy one is taken" (
  separator: Mark,
  in_name: Mark?,
  turn: u8,
  rows: [Typed; 2],
) {
  nickname = if in_name is some(mark) and mark != separator { "{marks[mark]} apelido" } else { "" }
  var text = turned(["Nome{nickname}", "Rua", "Família", "Ônibus"], turn).join(marks[separator])
  var meant = List<(Text, Text, Int)>()
  for at, row in rows {
    street = "Rua A{row.in_address.map(mark => marks[mark]) else ""} 10"
    cells = turned(["Fan {at}{nickname}", street, "F{row.family}", "{row.family + 7}"], turn)
    text += "\n" + cells.join(marks[if row.is_pasted { 0 } else { separator }])
    meant.push(("Fan {at}{nickname}", "F{row.family}", row.family + 6))
  }

  booked = read(text) catch _ {
    expect nickname != ""
      or rows.any(row => row.in_address == separator or (row.is_pasted and separator != 0))
    return
  }

  expect booked.flat_map(
    booking => booking.members.map(name => (name, booking.surname, Int(booking.bus)))
  ) == meant
}

// The same columns, starting from another.
fn turned(cells: [Text], turn: Int) -> List<Text> {
  List.filled_by(cells.size, at => cells[(at + turn) % cells.size])
}

test "a written list has everybody's bus, and no cell that would run as a formula" {
  written = write(read("name,family,bus\n=1+1,,12\nJoão; o primo,Conceição\nBia,conceição"))
  expect written.split_text("\r\n").list() == [
    "\u{feff}name;family;bus",
    `"'=1+1";"";"12"`,
    `"João; o primo";Conceição;1`,
    "Bia;Conceição;1",
    "",
  ]
}

test "the made-up passengers read back as they were written" {
  booked = made_up.families(each(20, 37, 44))
  expect read(write(booked)) == booked
}

const pieces = [
  "a",
  "Ã",
  " ",
  "\u{a0}",
  "\u{feff}",
  "\"",
  "'",
  ";",
  ",",
  "\t",
  "\n",
  "\r",
  "=",
  "+",
  "-",
  "@",
  "0",
  "7",
  "true",
]

type Piece = Int where 0 <= it < 19

fn spelled(parts: [Piece]) -> Text { parts.map(part => "{pieces[part]}").join("") }

test "any list that's taken reads back the same from its download" (
  fans: [(List<Piece>, List<Piece>); 4],
) {
  var sheet = csv.Writer.for_programs(',')
  sheet.write_row(["name", "family"])
  sheet.write_row(["Ana", ""])
  for fan in fans {
    (name, family) = (spelled(fan.0), spelled(fan.1))
    if tidy(name).is_empty() { continue }
    if (name + family).has('\n') or (name + family).has('\r') or tidy(name).has('\t') {
      var alone = csv.Writer.for_programs(',')
      alone.write_row([name, family])
      expect faults_of("name,family\r\n{alone.take_text()}") is [:misread(2, _)]
    } else {
      sheet.write_row([name, family])
    }
  }

  booked = read(sheet.take_text())
  expect read(write(booked)) == booked
}

test "a saved list with tabs and line breaks in it opens, and reads back the same from its download" {
  booking = Booking {
    surname: "da\nSilva\tDias",
    members: ["Rita\tSilva\t3", "Ana\rMaria"],
    bus: 2,
  }

  saved = json.encode(Rehearsal { setup: club.Setup { own_list: [booking] } })
  booked = rehearsal.from_saved(saved)?.setup.own_list else panic("it opens")
  expect booked
    == [Booking { surname: "da Silva\tDias", members: ["Rita Silva 3", "Ana Maria"], bus: 2 }]
  expect read(write(booked)) == booked
}
