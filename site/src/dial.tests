test "a dial reads back what it was set to, and the others don't move" (setting: Setting) {
  after = setting.applied_to(Settings {})
  for dial in Dial.all {
    expect dial.read(after) == if dial == setting.dial { setting } else { dial.options()[0] }
  }
}

test "a blend mode's title is the mode that it sets" (setting: Setting) {
  if setting.dial.title == "Blend mode" {
    expect setting.applied_to(Settings {}).blend(setting.dial.role).title == setting.title
  }
}
