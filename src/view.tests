// A Session runs the view with no terminal.

test "the screen lists the site's prices" {
  var session = ui.Session.new((80, 24))
  frame =
    session.render((edit provider) => with ui.View = edit provider { show(site.sample_site()) })
  expect frame.text().contains("Concrete, Bay 3: $42.50 a tonne")
}
