test "each spot that a sign is read from covers enough of its panel to be noticed" {
  for shot in Shot.all {
    panel = draw_panel(shot)
    for topic in Topic.all.filter(topic => topic.shot == shot) {
      for probe in topic.probes() {
        index = panel.spots.find(probe) else panic("draw_panel checks this.")
        expect panel.pixels.count(pixel => pixel == index) >= 300
      }
    }
  }
}
