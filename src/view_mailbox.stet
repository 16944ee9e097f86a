// The page for a mailbox that's open: all that the book says about it.
part of view

fn mailbox_page(app: App, mailbox: Size) {
  ui.scroll("mailbox", () => {
    for count in app.comparison.counts_at(:mailbox(mailbox)) {
      name = app.book.titles[count.title].name
      before = match app.comparison.mode {
        :changes => "{count.before} when you last worked"
        :news => "usually {count.before}"
      }

      ui.text("{name}: {count.tonight} tonight, {before}")
    }

    mailbox_remarks(app, mailbox)
    ui.label("")
    ui.label("Subscriptions", style: bold)
    own = app.book.subscriptions.filter(paper => paper.order.home == mailbox)
    if own.is_empty() { ui.label("None of its own.", style: muted) }
    for order in app.book.orders.filter(order => order.home == mailbox) {
      // A mailbox's subscriptions to one title all have the same detours.
      paper = own.first_where(paper => paper.order.title == order.title)
        else panic("each line is part of a subscription")
      subscription_lines(app.book, order, paper.detours, app.comparison.shifts.tonight)
    }
  })
}

fn subscription_lines(book: Book, order: Order, detours: [Detour], tonight: Date) {
  Order { title, copies, weekdays, span, .. } = order
  ui.text("{copies} {book.titles[title].name}, {weekdays.text()}{span.suffix(tonight)}")
  ui.column(padding: (2, 0), () => {
    for detour in detours {
      ui.text(reason.destination(book, detour.to) + detour.span.suffix(tonight), style: muted)
    }
  })
}
