// Ways to give the field's boundary: a rectangle, a sample, or each corner's position.
import fields
import icons { Icon }
import extra/data_table { Query, column }
import ../rules/boundary { Boundary, farthest }
import ../rules/layout { Place }
import ../rules/samples { Sample }
import ../rules/segment { Point }
import ../state/camera
import ../state/document
import ../state/sketch
import ./number_field { Entry, EntryField, NumberField }

const shortest_side = 10_000

pub view FieldPanel() {
  if sketch.is_drawing {
    <section>
      <h2>"Drawing a boundary"</h2>
      <p>
        "Each fence shows its length as you go. Drag to look around, and zoom out for a larger field."
      </p>
      <p>"It needn’t be exact. You can drag the corners afterward, or type where they are."</p>
    </section>
  } else {
    <Beginnings/>
    <Corners/>
  }
}

view Beginnings() {
  <section>
    <h2>"Your field"</h2>
    <button class="primary" on.click={sketch.begin()}>
      <Icon name={icons.pen_tool}/>"Draw a new boundary"
    </button>
    <h3>"Or begin with a rectangle"</h3>
    <Rectangle/>
    <h3>"Or try a sample, which comes with a track"</h3>
    <div class="samples">
      for sample in Sample.all {
        <button class="small" on.click={use_sample(sample)}>{sample.label}</button>
      }
    </div>
  </section>
}

fn use_sample(sample: Sample) {
  document.change(it => it.layout = sample.layout())
  camera.show_all()
}

view Rectangle() {
  var length = Entry("Length", 100_000, shortest_side, farthest)
  var width = Entry("Width", 60_000, shortest_side, farthest)

  fn use_rectangle() {
    (some(east), some(north)) = (@length.check(), @width.check()) else return
    document.change(it => {
      it.layout.boundary = Boundary.rectangle(east, north)
      middle = Point { x: east / 2, y: north / 2 }
      it.layout.place = Place { middle, angle: if east >= north { 0 } else { 900 } }
    })

    camera.show_all()
  }

  <div class="fields">
    <EntryField entry={edit @length}/>
    <EntryField entry={edit @width}/>
    <button on.click={use_rectangle()}>"Use rectangle"</button>
  </div>
}

data CornerRow { number: Int, x: Int, y: Int, fence: Text }
CornerRow is fields.Fields

fn corner_rows(boundary: Boundary) -> List<CornerRow> {
  fences = boundary.fences()
  List.filled_by(fences.size, i => CornerRow {
    number: i + 1,
    x: fences[i].from.x,
    y: fences[i].from.y,
    fence: "{fences[i].meters().to_fixed(2)} m",
  })
}

fn move_corner(number: Int, to: Point) {
  document.change(it => it.layout.boundary.move_corner(number - 1, to))
  camera.show_all()
}

view Corners() {
  live boundary = document.layout.boundary
  live columns = [
    column("number", "No.", sortable: false),
    column("x", "East", sortable: false),
    column("y", "North", sortable: false),
    column("fence", "To the next", sortable: false, numeric: true),
    data_table.actions_column("Remove", width: 48),
  ]
  live table = data_table.table(corner_rows(@boundary), row => "{row.number}", @columns, Query {
    page_size: 100,
  })

  <section>
    <header>
      <h2>"Corners"</h2>
      if not document.verdict.is_tangled() {
        <small id="area" class="muted">
          "{@boundary.square_meters().round().to_int_clamped().with_commas()} m² inside"
        </small>
      }
    </header>
    <data_table.Table table={@table} label="Corners" cards={false} class="corners">
      view cell(row, field) {
        match field {
          "x" => <Coordinate
            label="Corner {row.number} east"
            amount={row.x}
            on.set={move_corner(row.number, Point { x: value, y: row.y })}
          />
          "y" => <Coordinate
            label="Corner {row.number} north"
            amount={row.y}
            on.set={move_corner(row.number, Point { x: row.x, y: value })}
          />
          "number" => "{row.number}"
          "fence" => "{row.fence}"
          else => <RemoveCorner number={row.number}/>
        }
      }
    </data_table.Table>
  </section>
}

view Coordinate(label: Str, amount: Int, on.set: Int) {
  <NumberField
    label={label}
    hides_label={true}
    amount={amount}
    low={-farthest}
    high={farthest}
    on.set={on.set(value)}
  />
}

view RemoveCorner(number: Int) {
  <button
    class="ghost icon small"
    aria-label="Remove corner {number}"
    disabled={not document.layout.boundary.can_remove_corner()}
    on.click={document.change(it => it.layout.boundary.remove_corner(number - 1))}
  >
    <Icon name={icons.x}/>
  </button>
}
