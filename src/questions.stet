// A count of the questions that people have asked, by month and by the shape that each needed.
import bytes { Bytes }
import time { YearMonth }
import ./planner { Demand }
import ./shapes { Shape }

pub data Questions { by_month: Map<YearMonth, Demand> = Map() }

pub Questions is Bytes { is_saved = true }

pub spec fn Questions.times(self, month: YearMonth, needed: Shape) -> Int {
  if @by_month.get(month) is some(demand) { demand.get(needed) else 0 } else { 0 }
}

pub spec fn Questions.times_in_all(self, needed: Shape) -> Int {
  @by_month.values().sum(demand => demand.get(needed) else 0)
}

// A question about several months counts once for each of them.
pub fn Questions.record(edit self, months: [YearMonth], needed: Shape) {
  claim every month: YearMonth {
    every shape: Shape {
      @times(month, shape)
        == (old self).times(month, shape) + if shape == needed { months.count_of(month) } else { 0 }
    }
  }

  for month in months {
    @by_month.get_or_insert(month, Map()).get_or_insert(needed, 0) += 1
  }
}

pub fn Questions.about(self, month: YearMonth) -> Demand { @by_month.get(month) else Map() }

pub fn Questions.about_any_month(self) -> Demand {
  claim every needed: Shape { (result.get(needed) else 0) == @times_in_all(needed) }

  var all = Map<Shape, Size>()
  for _, demand in @by_month {
    for needed, times in demand { all.get_or_insert(needed, 0) += times }
  }

  all
}
