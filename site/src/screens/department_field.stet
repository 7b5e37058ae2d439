// A field for a department, which suggests those that the appointment already has.
import text_search
import widgets/combobox

pub view DepartmentField(
  label: Str,
  placeholder: Str,
  known: [Text],
  department: Str,
  on.change: Text,
) {
  <label>
    {label}
    <combobox.Combobox
      placeholder={placeholder}
      text={department}
      options={known.filter(name => text_search.contains(name, department))}
      no_options=""
      on.input={on.change(value)}
      on.pick={on.change(value)}
    >
      view row(name) { {name} }
    </combobox.Combobox>
  </label>
}
