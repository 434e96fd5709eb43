import ../helpers { site_file }
import ../site

test "sections are repaired from the top down, and keep their paint through a later job" {
  jobs = [
    `"name": "wash", "days": 1, "after": ["paint"]`,
    `"name": "paint", "days": 2, "paint": "#112233"`,
  ]
  drawn = draw(Plan.new(site.parse(site_file(jobs, ["W", "D"]))))
  for day, repaired in [0, 1, 2, 2, 2] {
    shown = drawn.filter(layer => layer.shown.has(day)).map(layer => layer.drawing.xml())
    expect shown.size == 2
    for at, section in shown {
      expect section.contains("#112233") == (at < repaired)
      expect section.contains("#damage") == (at >= repaired)
    }
  }
}
