// The staff's list of lots, with what's left of each.
import calls
import icons { Icon }
import locale
import extra/data_table { DataTable }
import widgets/dialog
import widgets/menus { Menu, MenuItem }
import ../../share/weights { in_grams }
import ../../src/farms
import ../../src/lots { ListedLot }
import ./figures { CountryName, StockLeft }
import ./labeled_columns { country_column }
import ./layout { Shell }
import ./lot_forms { LotEditor, NewLot }

view LotsScreen() at "/lots" in Shell {
  live listed = await Server.lots.list()
  live all_farms = await Server.farms.list()
  live columns = [
    data_table.column("details.label", "Lot"),
    data_table.column("farm_name", "Farm", filter: true),
    country_column("country"),
    data_table.column("details.received_on", "Received"),
    data_table.column("details.grams", "Weight"),
    data_table.column("left", "Left"),
    data_table.actions_column("Actions"),
  ]
  live table = data_table.table(@listed, lot => lot.id, @columns)
  var is_adding = false
  var edited_id: Text? = none

  <title>"Lots"</title>
  <header>
    <hgroup>
      <h1>"Lots"</h1>
      <p>"{in_grams(@listed.sum(lot => lot.left))} of cocoa is waiting to be blended."</p>
    </hgroup>
    <button class="primary" on.click={@is_adding = true}>
      <Icon name={icons.plus}/>"Record a lot"
    </button>
  </header>
  <DataTable table={@table} label="Lots" empty="No lots yet. Record one when a farm delivers.">
    view cell(lot, field) {
      match field {
        "details.label" => <a href="/lots/{lot.id}"><strong>{lot.details.label}</strong></a>
        "country" => <CountryName country={lot.country}/>
        "details.received_on" => "{locale.date(lot.details.received_on)}"
        "details.grams" => "{in_grams(lot.details.grams)}"
        "left" => <StockLeft left={lot.left} whole={lot.details.grams}/>
        "actions" => <LotMenu lot={lot} on.change={@edited_id = lot.id}/>
        else => "{@table.cell_text(lot, field)}"
      }
    }
  </DataTable>
  if @is_adding {
    <NewLot all_farms={@all_farms} on.close={@is_adding = false}/>
  }
  if @listed.first_where(it => it.id == @edited_id) is some(lot) {
    <LotEditor lot={lot} all_farms={@all_farms} on.close={@edited_id = none}/>
  }
}

view LotMenu(lot: ListedLot, on.change) {
  live decision = calls.deciding_on(lot.details)

  <Menu class="ghost icon small" aria-label="Manage {lot.details.label}">
    view label() { <Icon name={icons.ellipsis}/> }
    <MenuItem on.click={on.change()}>"Edit"</MenuItem>
    if lot.left == lot.details.grams {
      <MenuItem
        on.click={
          if await dialog.confirm(
            "Delete {lot.details.label}?",
            accept: "Delete lot",
            is_destructive: true,
          ) {
            await Server.lots.delete(lot.id, @decision.seen)
          }
        }
      >
        "Delete"
      </MenuItem>
    }
  </Menu>
}
