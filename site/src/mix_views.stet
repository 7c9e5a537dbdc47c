// Views of hours by kind of work. A kind's color goes by its place in the program.
import editing { Draft }
import ../../share/hours { hours_of, Mix }
import ../../share/program { Kind }
import ./wording { hours_text }

pub fn color_number(position: Int) -> Int { position % 8 + 1 }

pub view KindName(position: Int, name: Str) {
  <span class="kind-name kind-{color_number(position)}">{name}</span>
}

pub view MixBar(kinds: [Kind], mix: Mix) {
  live total = max(1, hours.total(mix))

  <div class="bar" aria-hidden="true">
    for i, kind in kinds if hours_of(mix, kind.id) > 0 {
      <span
        class="kind-{color_number(i)}"
        style.width="{percent_width(hours_of(mix, kind.id), @total)}%"
      ></span>
    }
  </div>
}

pub fn percent_width(part: Int, whole: Int) -> F64 { F64(part) * 100.0 / F64(max(1, whole)) }

pub view MixLegend(kinds: [Kind], mix: Mix) {
  <ul class="legend">
    for i, kind in kinds if hours_of(mix, kind.id) > 0 {
      <li>
        <KindName position={i} name={kind.name}/>" "<b>{hours_text(hours_of(mix, kind.id))}</b>
      </li>
    }
  </ul>
}

// A field for each kind of work, and their total.
pub view MixFields(kinds: [Kind], edit draft: Draft<Mix>) {
  <div class="mix-fields">
    for i, part in @draft {
      kind = kinds.first_where(it => it.id == part.kind_id.value()) else continue
      <div>
        <label>
          <KindName position={i} name={kind.name}/>
          <input inputmode="numeric" value={edit @draft[i].hours} required/>
        </label>
      </div>
    }
    <p>
      "In all" <output>{hours_text(@draft.sum(part => Int(part.hours.value() else 0)))}</output>
    </p>
  </div>
}
