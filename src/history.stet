// What decides whether a report that shows a fan running counts as its motor starting.

pub type History =
  | plain
  | ordered_on  // Its start isn't confirmed, and no report has said whether it worked.
  | stopped     // A stop was confirmed, and no report has said whether it worked.
  | stuck       // It was then found running, and hasn't been shown off or ordered on since.

pub type News = start_ordered | start_confirmed | stop_confirmed | found_running | shown_off

// Every change of a history is by this table.
pub table next_history(history: History, news: News) -> History {
  _           | :start_ordered                     => :ordered_on
  _           | :shown_off                         => :plain
  :ordered_on | :start_confirmed or :found_running => :plain
  :stuck      | :stop_confirmed                    => :stuck
  _           | :stop_confirmed                    => :stopped
  :stopped    | :found_running                     => :stuck
  _           | :start_confirmed or :found_running => history
}
