// A field for choosing one person from a list, in which namesakes can be told apart.
import ./wording

pub data Candidate { key id: Text, name: Text, email: Text }

// Its value is the chosen person's id, or "" for the first option, whose text is `nobody`.
pub view PersonField(label: Str, nobody: Str, people: [Candidate], chosen_email: Text?, ...select) {
  <div>
    <label>
      {label}
      <select ...>
        <option value="">{nobody}</option>
        for person in people {
          <option value={person.id}>{wording.with_address(person.name, person.email)}</option>
        }
      </select>
    </label>

    // A select cuts off what doesn't fit on its one line.
    if chosen_email is some(email) { <div class="addressed"><small>{email}</small></div> }
  </div>
}
