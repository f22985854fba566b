// What the organizers' screens share.
import router
import ../../src/account
import ./layout { Shell }

pub view Organize(children: view()) in Shell {
  live is_organizer = await Server.account.is_organizer()
  live section = router.segments().get(1) else ""

  if @is_organizer {
    <h1>"Organize"</h1>
    <nav class="subnav" aria-label="What to organize">
      <a href="/organize" aria-current={if @section == "" { "page" }}>
        "Local stores"
      </a>
      <a href="/organize/staples" aria-current={if @section == "staples" { "page" }}>
        "Staples"
      </a>
      <a href="/organize/people" aria-current={if @section == "people" { "page" }}>
        "People"
      </a>
    </nav>
    children()
  } else {
    <h1>"This part is for organizers."</h1>
  }
}

// A store or a staple. Retiring one doesn't ask first, since the same button undoes it.
pub view CatalogRow(name: Str, note: Str, is_retired: Bool, on.open, on.retire: Bool) {
  <li>
    <div class.muted={is_retired}>{name} <small>{note}</small></div>
    if is_retired { <span class="badge">"Retired"</span> }
    <button class="ghost" aria-label="Edit {name}" on.click={on.open()}>"Edit"</button>
    verb = if is_retired { "Restore" } else { "Retire" }
    <button class="ghost" aria-label="{verb} {name}" on.click={await on.retire(not is_retired)}>
      {verb}
    </button>
  </li>
}
