// A dialog in which to start over, from one shoot, a trained tree or one that was set aside.
import icons { Icon }
import widgets/dialog
import ./forms { Form }
import ./garden { Garden }
import ./gardener
import ./geometry { ground, wire_y }
import ./limbs { limbs_of }
import ./shelf
import ./wall { wire_count }

pub view NurseryButton() {
  var is_open = false

  fn plant(garden: Garden) {
    gardener.plant(garden)
    @is_open = false
  }

  <button class="ghost" on.click={@is_open = true}>
    <Icon name={icons.shovel}/><span class="label">"Nursery"</span>
  </button>
  if @is_open {
    <dialog.Dialog class="nursery" aria-label="The nursery" on.close={@is_open = false}>
      <h2>"The nursery"</h2>
      <p class="muted">"Plant one of these in place of your tree. Yours is set aside here."</p>
      <div class="stock">
        for form in Form.all {
          <Offer
            label={form.label}
            about={form.about}
            garden={form.garden()}
            on.click={plant(form.garden())}
          />
        }
      </div>
      <footer>
        <button on.click={plant(Garden {})}>
          <Icon name={icons.sprout}/>"Start over from one shoot"
        </button>
        <button on.click={@is_open = false}>"Keep my tree"</button>
      </footer>
      if not shelf.gardens.is_empty() {
        <h3>"Set aside"</h3>
        <div class="stock set-aside">
          for i, garden in shelf.gardens key i {
            <Offer
              label="Tree of year {garden.year}"
              about={summary(garden)}
              garden={garden}
              on.click={plant(garden)}
            />
          }
        </div>
      }
    </dialog.Dialog>
  }
}

fn summary(garden: Garden) -> Text {
  shoots = garden.tree.shoots.size.with_noun("shoot", "shoots")
  "{shoots}, {garden.variety.label}, {garden.tempo.label}"
}

view Offer(label: Str, about: Str, garden: Garden, ...button) {
  <button class="plain offer" aria-label="Plant the {label}" ...>
    <svg viewBox="60 40 1000 {ground - 40.0}" aria-hidden="true">
      for wire in 1..=wire_count { <path class="string" d="M 60 {wire_y(wire)} h 1000"/> }
      for limb in limbs_of(garden.tree) { <path class="bough" d={limb.outline()}/> }
    </svg>
    <strong>{label}</strong>
    <small>{about}</small>
  </button>
}
