// Choosing and describing someone's place in a household.
import locale
import ../../share/places { Place, Role }
import ./layout { Field }

pub view PlaceFields(initial: Place) {
  var role = initial.role

  <label>
    "Role"
    <select name="role" aria-label="Role" value={edit @role}>
      for choice in Role.all { <option value={choice.name}>{choice.title}</option> }
    </select>
    <small>{@role.duties}</small>
  </label>
  if @role is :sitter {
    <Field label="Last day" name="last_day" type="date" value={initial.last_day} required/>
  }
}

pub fn describe(place: Place) -> Text {
  last_day = place.last_day else return place.role.title
  "{place.role.title} until {locale.date(last_day)}"
}
