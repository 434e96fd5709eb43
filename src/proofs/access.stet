// Why the column with a job's highest section is its costliest.
part of access

// A column by itself takes one tower, as tall as its top section, wherever that has to stand.
pub proof fn Access.top_left_is_costliest(self) {
  require not @sections.is_empty()
  claim @is_costliest(@sections[0].column, poles_per_lone_bay * (@sections[0].level + 1))

  spec top = @sections[0]
  prove every column: Size {
    every stock: Size {
      if stock >= poles_per_lone_bay * (top.level + if column < top.column { 0 } else { 1 }) {
        @fits(Stretch { left: column, right: column }, stock)
      }
    }
  } by {
    @one_tower_will_do(column, top.level + if column < top.column { 0 } else { 1 }, stock)
  }
}

proof fn Access.one_tower_will_do(self, column: Size, height: Int, stock: Size) {
  require height >= 0, poles_per_lone_bay * height <= stock
  require every section in @sections {
    if section.column == column { section.level < height }
  }

  claim @fits(Stretch { left: column, right: column }, stock)

  if @has_column(column) {
    spec from = max(column - @reach, 0)
    prove @pavement.can_reach(column, @reach)
    if @pavement.is_doorway[from..].find(false) is some(offset) {
      spec tower = Towers {
        heights: @bays.heights.map(_ => Size(0)).with_item_at(from + offset, height),
      }

      scaffold.poles_go_with_bays(tower)
    }
  } else {
    scaffold.poles_go_with_bays(Towers { heights: [] })
  }
}
