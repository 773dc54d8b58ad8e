// The potter's own glazes, on the first screen, and the form that adds or edits one.
import colors
import fields
import icons { Icon }
import page
import extra/data_table
import widgets/dialog

import ../rules/cones { Cone }
import ../rules/glazes { Flame, Glaze, Recipe }
import ../rules/recipes { Draft, Refusal }
import ../rules/unloading
import ../studio
import ./pots

// `cones` is only for sorting.
data Line { id: Text, name: Text, cones: Int, flame: Text }
Line is fields.Fields

fn line_for(recipe: Recipe) -> Line {
  cones = 100 * recipe.from.number + recipe.to.number
  Line { id: recipe.id, name: recipe.name, cones, flame: recipe.flame.label }
}

fn new_draft() -> Draft {
  Draft {
    id: page.uuid(),
    name: "",
    from: :nine,
    to: :eleven,
    flame: :either,
    color: colors.rgb(58, 110, 165),
  }
}

fn draft_of(recipe: Recipe) -> Draft {
  Draft {
    id: recipe.id,
    name: recipe.name,
    from: recipe.from,
    to: recipe.to,
    flame: recipe.flame,
    color: recipe.color,
  }
}

pub view MyGlazes() {
  var editing: Draft? = none

  <section class="my-glazes panel" aria-label="My glazes" tabindex="-1">
    <header>
      <h3 class="eyebrow">"My glazes, {studio.glazes.all.size} of {recipes.most_recipes}"</h3>
      <button class="small" on.click={@editing = new_draft()}>
        <Icon name={icons.plus}/>"Add a glaze"
      </button>
    </header>
    if studio.glazes.all.is_empty() {
      <p class="muted">"Add your own, and you can put them on any shelf."</p>
    } else {
      <Listing on.change={@editing = draft_of(value)}/>
    }
    if @editing is some(start) { <GlazeForm start={start} on.close={@editing = none}/> }
  </section>
}

view Listing(on.change: Recipe) {
  live columns = [
    data_table.column("name", "Glaze"),
    data_table.column("cones", "Range", width: 120),
    data_table.column("flame", "Flame", width: 160),
    data_table.actions_column("Edit or delete", width: 96),
  ]
  live table = data_table.table(studio.glazes.all.map(line_for), line => copy line.id, @columns)

  <data_table.Table table={@table} label="My glazes">
    view cell(line, field) {
      recipe = studio.glazes.find(line.id) else return
      glaze = Glaze.mine(recipe)
      match field {
        "name" => <span class="name">
          <svg viewBox="-28 -57 56 61" aria-hidden="true">
            <pots.Pot form={:vase} glaze={glaze} finish={unloading.hoped_for(glaze)}/>
          </svg>
          {recipe.name}
        </span>
        "cones" => "{glaze.range()}"
        "flame" => "{line.flame}"
        else => <span class="buttons">
          <button
            class="ghost icon small"
            aria-label="Edit {recipe.name}"
            on.click={on.change(recipe)}
          >
            <Icon name={icons.pencil}/>
          </button>
          <button
            class="ghost icon small"
            aria-label="Delete {recipe.name}"
            on.click={await delete(recipe)}
          >
            <Icon name={icons.trash}/>
          </button>
        </span>
      }
    }
  </data_table.Table>
}

fn delete(recipe: Recipe) {
  is_sure = await dialog.confirm(
    "Delete this glaze?",
    detail: "Firings that were lit with {recipe.name} will keep it.",
    accept: "Delete",
    decline: "Keep it",
    is_destructive: true,
  )
  if is_sure { studio.delete_glaze(recipe.id) }
}

view GlazeForm(start: Draft, on.close) {
  var draft = start
  var refusal: Refusal? = none
  live title = if start.name.is_empty() { "Add a glaze" } else { "Edit a glaze" }

  fn save() {
    studio.save_glaze(@draft) catch why {
      @refusal = why
      return
    }

    on.close()
  }

  <dialog.Dialog aria-label="Glaze" on.close={on.close()}>
    <form on.submit={save()}>
      <h2>{@title}</h2>
      <label>"Name"<input autocomplete="off" value={edit @draft.name}/></label>
      <div class="pair">
        <ConeField label="First cone" hint="Mature once it’s down" cone={edit @draft.from}/>
        <ConeField label="Last cone" hint="Overfired once it’s down" cone={edit @draft.to}/>
      </div>
      <div class="pair">
        <label>
          "Flame"
          <select aria-label="Flame that it needs" value={edit @draft.flame}>
            for flame in Flame.all { <option value={flame.name}>{flame.label}</option> }
          </select>
        </label>
        <label>"Color"<input type="color" value={edit @draft.color}/></label>
      </div>
      if @refusal is some(why) { <p class="alert danger" role="alert">{reason(why)}</p> }
      <footer>
        <button type="button" on.click={on.close()}>"Cancel"</button>
        <button class="primary">"Save"</button>
      </footer>
    </form>
  </dialog.Dialog>
}

view ConeField(label: Str, hint: Str, edit cone: Cone) {
  <label>
    {label}
    <select aria-label={label} value={edit @cone}>
      for choice in cones.for_ranges {
        <option value={choice.name}>{choice.number}</option>
      }
    </select>
    <small>{hint}</small>
  </label>
}

fn reason(refusal: Refusal) -> Text {
  match refusal {
    :no_name => "Give the glaze a name."
    :long_name => "A name can have at most {recipes.longest_name} characters."
    :name_taken(other) => "There’s already a glaze called {other}."
    :bad_range => "The last cone has to be higher than the first, and both from 5 to 13."
    :no_room => "You can keep {recipes.most_recipes} glazes. Delete one to make room."
  }
}
