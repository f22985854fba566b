// One staple at one store, drawn as the tags on its shelf.
import icons { Icon }
import widgets/relative_time { RelativeTime }
import ../../share/money { dollars, unit_price_label }
import ../../src/price_book { PriceTag, Shelf }
import ../../src/reports { Sighting }
import ./report_form { ReportDialog }

// `children` is the row's heading.
pub view ShelfRow(shelf: Shelf, children: view()) {
  var is_reporting = false
  var changed: Sighting? = none

  <li class="shelf">
    <h3>children()</h3>
    <div class="tags">
      for tag in shelf.tags key tag.pack.label() {
        <Tag
          shelf={shelf}
          tag={tag}
          on.revise={
            @changed = value
            @is_reporting = true
          }
        />
      }
      <button
        class="add-tag"
        aria-label="Add a pack of {shelf.staple.details.name} at {shelf.store.details.name}"
        on.click={
          @changed = none
          @is_reporting = true
        }
      >
        <Icon name={icons.plus}/>"Add a pack"
      </button>
    </div>
    if @is_reporting {
      <ReportDialog shelf={shelf} changed={@changed} on.close={@is_reporting = false}/>
    }
  </li>
}

view Tag(shelf: Shelf, tag: PriceTag, on.revise: Sighting) {
  live sighting = Sighting { pack: tag.pack, price: tag.price }
  live subject = "{tag.pack.label()} of {shelf.staple.details.name} at {shelf.store.details.name}"

  <div class="tag" class.stale={not tag.is_fresh}>
    <p>
      <strong class="price">{dollars(tag.price)}</strong>
      <span class="pack">{tag.pack.label()}</span>
    </p>
    <small class="unit-price">
      if tag.is_fresh {
        {unit_price_label(tag.unit_price, shelf.staple.details.usual.unit)}
      } else {
        "Too old to count"
      }
    </small>
    <small class="byline">
      <RelativeTime at={tag.reported_at} is_past={true}/>" · {tag.reporter}"
    </small>
    <div class="tag-buttons">
      <button
        class="small"
        aria-label="Same price for {@subject}"
        on.click={
          id = await Server.reports.add(shelf.store.id, shelf.staple.id, @sighting)
          report_form.offer_undo("Thanks for checking that price.", id)
        }
      >
        <Icon name={icons.check}/>"Same"
      </button>
      <button class="small" aria-label="Change {@subject}" on.click={on.revise(@sighting)}>
        "Change"
      </button>
    </div>
  </div>
}
