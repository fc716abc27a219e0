// What the forms that record a meal, leftovers or a treat share.
import widgets/dialog
import ../../share/scoops { quarter }

// It closes once `on.save` has succeeded. A refusal is shown in it. A screen reader calls it by its
// `name`, or else its title.
pub view EntryDialog(
  title: Str,
  name: Str? = none,
  detail: Str,
  accept: Str,
  children: view(),
  on.save,
  on.close,
) {
  <dialog.Dialog aria-label={name else title} on.close={on.close()}>
    <form
      data-never-store=""
      on.submit={
        await on.save()
        await on.close()
      }
    >
      <hgroup><h2>{title}</h2><p>{detail}</p></hgroup>
      children()
      <footer>
        <button class="primary">{accept}</button>
        <button type="button" on.click={on.close()}>"Cancel"</button>
      </footer>
    </form>
  </dialog.Dialog>
}

pub view PortionField(label: Str, least: Int = quarter, most: Int, edit portion: Int) {
  <label>
    {label}
    <select value={edit @portion}>
      for choice in least..=most by quarter {
        <option value="{choice}">{scoops.text(choice)}</option>
      }
    </select>
  </label>
}
