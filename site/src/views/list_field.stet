// Takes the club's own list, and shows how it would be seated or what's wrong with it.
import icons { Icon }
import uploads
import ../rules/club { PassengerList, bus_count }
import ../rules/manifest { seats }
import ../rules/seating { Fault, most_passengers }
import ../rules/spreadsheet
import ../words

// An opened file's rows go in the box too, so that she can correct them there.
pub data Draft { rows: Text = "", file_fault: Text? = none }

pub type Reading = nothing | refused(List<Text>) | ready(PassengerList)

pub fn Draft.read(self) -> Reading {
  if @file_fault is some(fault) { return :refused([fault]) }
  if @rows.is_blank() { return :nothing }
  list = spreadsheet.read(@rows) catch refusal { return :refused(refusal.faults.map(describe)) }
  :ready(list)
}

pub view ListField(edit draft: Draft, reading: Reading) {
  action open(file: File) {
    restart if running

    name = Files.name(file)
    match await Files.read_text(file) {
      none => @draft.file_fault = "{name} couldn't be read as UTF-8 text. Open it in your spreadsheet, and paste its rows here."
      some(rows) if rows.is_blank() =>
        @draft.file_fault = "{name} is empty, so it has no passengers."
      some(rows) => @draft = Draft { rows }
    }
  }

  <div class="stack list-field">
    <label>
      "The club's own list"
      <textarea
        aria-label="Passenger list"
        placeholder="Paste rows from a spreadsheet"
        spellcheck="false"
        wrap="off"
        value={@draft.rows}
        on.input={@draft = Draft { rows: value }}
      ></textarea>
      <small>
        "The first row names the columns: name, family and bus, or nome, família and ônibus. "
        "Only name is required."
      </small>
    </label>
    <div class="row">
      <uploads.FileButton
        accept=".csv,.tsv,.txt,text/csv"
        multiple={false}
        on.files={for file in value { open(file) }}
      >
        <Icon name={icons.folder_open}/> "Open a CSV file"
      </uploads.FileButton>
      <button
        type="button"
        class="ghost"
        disabled={reading == :nothing}
        on.click={@draft = Draft {}}
      >
        "Clear"
      </button>
    </div>
    <div role="status">
      match reading {
        :nothing => {}
        :refused(faults) => <Faults all={faults}/>
        :ready(list) => <Loads list={list}/>
      }
    </div>
  </div>
}

view Faults(all: List<Text>) {
  <p class="trouble"><strong>"This list can't be used."</strong></p>
  <ul class="faults" tabindex="0" aria-label="Faults">
    for i, fault in all key i { <li>{fault}</li> }
  </ul>
}

view Loads(list: PassengerList) {
  fans = club.head_count(list)

  <p class="total">
    <strong>{fans.with_noun("passenger", "passengers")}</strong>
    " in {list.size.with_noun("family", "families")}. Applying the list starts the night over."
  </p>
  <dl class="loads">
    for bus in 0..bus_count {
      <div><dt>{words.bus(bus)}</dt><dd>"{club.booked_on(list, bus)}"</dd></div>
    }
  </dl>
}

fn describe(fault: Fault) -> Text {
  match fault {
    :no_name_column => "The first row has no column called name or nome."
    :unreadable(row) =>
      "Row {row} has a stray quote or line break, so it and the rows after it can't be read."
    :misread(row, :runs_on) => "Row {row} has a cell that runs over several lines. Look for a stray quote, such as a ditto mark."
    :misread(row, :extra_cells) => "Row {row} has more cells than there are headings. A cell with a comma or a semicolon may need quotes."
    :misread(row, :tab_in_name) =>
      "Row {row} has a tab inside its name. Separate its cells as the first row does."
    :no_name(row) => "Row {row} has no name."
    :no_such_bus(row, cell) =>
      "Row {row} has no such bus: “{cell}”. A bus is 1 to {bus_count}, or blank."
    :second_bus(row, family, first) =>
      "Row {row} puts {family} on a second bus. An earlier row has them on {words.bus(first)}."
    :no_passengers => "The list has no passengers."
    :too_many(fans) => "The list has {fans} passengers, and the buses seat {most_passengers}."
    :overbooked(bus, fans) => "{words.bus(bus)} has {fans} booked, and seats {seats}."
    :no_room(family, fans) => "No bus has {fans} seats left for the {family} family."
  }
}
