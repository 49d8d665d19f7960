import ./fleet_panel { FleetPanel }

pub view SideBar() {
  <aside><FleetPanel/></aside>
}
