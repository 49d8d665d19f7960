import widgets/tabs
import ./fleet_panel { FleetPanel }
import ./log_panel { LogPanel }
import ./menu_panel { MenuPanel }
import ./trades_panel { TradesPanel }
import ./warehouses_panel { WarehousesPanel }
import ../session

table Section | title: Str {
  fleet       | "Fleet"
  trades      | "Trades"
  warehouses  | "Warehouses"
  menu        | "Menu"
  log         | "Log"
}

pub view SideBar() {
  var section = Section.fleet

  <aside>
    <tabs.Tabs
      id="papers"
      aria-label="Papers"
      items={Section.all}
      selected={@section}
      on.select={@section = value}
    >
      view label(item) { {item.title} }
    </tabs.Tabs>
    <tabs.Panel id="papers" class="panel">
      <fieldset disabled={session.game.is_over()}>
        match @section {
          :fleet => <FleetPanel/>
          :trades => <TradesPanel/>
          :warehouses => <WarehousesPanel/>
          :menu => <MenuPanel/>
          :log => <LogPanel/>
        }
      </fieldset>
    </tabs.Panel>
  </aside>
}
