// The eight singers, with their ranges and their houses.
import fields
import extra/data_table
import ../planner
import ../rules/choir { Singer }
import ../rules/music { pitch_name }

// `range` is the singer's highest pitch, which is what that column is sorted by.
pub data Member { singer: Singer, range: Int, wanted: Text, door: Int }
pub Member is fields.Fields

const columns = [
  data_table.column("singer", "Singer"),
  data_table.column("range", "Range"),
  data_table.column("wanted", "Key", sortable: false),
  data_table.column("door", "Door", numeric: true),
]

fn member(singer: Singer) -> Member {
  Member {
    singer,
    range: singer.highest,
    wanted: planner.carol.key_for(singer).title,
    door: planner.plan.route.door_of(singer) + 1,
  }
}

pub view Roster() {
  live members = Singer.all.map(singer => member(singer))
  live table = data_table.table(@members, row => row.singer.name, columns)

  <section class="roster">
    <h2>"The carolers"</h2>
    <data_table.Table table={@table} label="The carolers" cards={false}>
      view cell(row, field) {
        match field {
          "singer" => <span class="who">
            <b class="singer-{row.singer.name}">{row.singer.title}</b>
            <small>" {row.singer.voice}"</small>
          </span>
          "range" => <Range singer={row.singer}/>
          else => "{@table.cell_text(row, field)}"
        }
      }
    </data_table.Table>
  </section>
}

// A singer's range, as a bar along the range of the whole choir.
view Range(singer: Singer) {
  live span = F64(Singer.ada.highest - Singer.hugo.lowest)

  <span class="range singer-{singer.name}">
    <span
      style.margin-left="{100.0 * F64(singer.lowest - Singer.hugo.lowest) / @span}%"
      style.width="{100.0 * F64(singer.highest - singer.lowest) / @span}%"
    >
      <small>{pitch_name(singer.lowest)}</small>
      <span class="sr-only">" to "</span>
      <small>{pitch_name(singer.highest)}</small>
    </span>
  </span>
}
