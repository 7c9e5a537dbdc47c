// An employer's own postings, or for a coordinator, everyone's.
import icons { Icon }
import extra/data_table { DataTable }
import widgets/menus
import ../../share/hours
import ../../src/account
import ../../src/placements
import ../../src/programs { ListedProgram }
import ./layout { Shell }
import ./mix_views { MixBar }
import ./posting_screen { AvailabilityBadge }
import ./wording { dates, hours_text, week_count }

view PostingsScreen() at "/placements" in Shell {
  live me = await Server.account.me()
  live postings = await Server.placements.list()
  live trades = await Server.programs.list()
  live columns = [
    data_table.column("description.title", "Placement", cell_class: "wrap", also_shows: [
      "description.company",
    ]),
    data_table.column("program", "Program", filter: true),
    data_table.column("dates", "Dates", has_data: false),
    data_table.column("weekly", "Each week", has_data: false),
    data_table.column("availability", "Status"),
  ]
  live table = data_table.table(
    @postings.reversed(),
    posting => posting.id,
    @columns,
    default_sort: "availability",
  )

  <title>"Placements"</title>
  <header>
    <hgroup>
      <h1>"Placements"</h1>
      <p>"Apprentices see the open ones, ranked by the hours that they still need."</p>
    </hgroup>
    if @me.role is :employer { <PostMenu trades={@trades}/> }
  </header>
  <DataTable table={@table} label="Placements" empty="No placements have been posted yet.">
    view cell(posting, field) {
      match field {
        "description.title" => <div>
          <a class="row-link" href="/placements/{posting.id}">{posting.description.title}</a>
          <small class="under">{posting.description.company}</small>
        </div>
        "dates" => <div>
          {dates(posting.terms.weeks)}
          <small class="under">{week_count(posting.terms.weeks.length())}</small>
        </div>
        "weekly" => <div>
          {hours_text(hours.total(posting.terms.weekly))}
          <MixBar kinds={posting.kinds} mix={posting.terms.weekly}/>
        </div>
        "availability" => <AvailabilityBadge availability={posting.availability}/>
        else => "{@table.cell_text(posting, field)}"
      }
    }
  </DataTable>
}

view PostMenu(trades: [ListedProgram]) {
  match trades {
    [] => <p class="muted">"You can post once the coordinator has set up a program."</p>
    [only] => <a class="button primary" href="/placements/new/{only.id}">
      <Icon name={icons.plus}/>"Post a placement"
    </a>
    else => <menus.Menu class="primary">
      view label() { "Post a placement" <Icon name={icons.chevron_down}/> }
      for trade in trades {
        <menus.MenuLink href="/placements/new/{trade.id}">{trade.outline.name}</menus.MenuLink>
      }
    </menus.Menu>
  }
}
