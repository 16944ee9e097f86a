// The page for a mailbox that's open: all that the book says about it.
part of view

fn mailbox_page(app: App, mailbox: Size) {
  ui.scroll("mailbox", () => {
    for count in app.comparison.counts_at(:mailbox(mailbox)) {
      name = app.book.titles[count.title].name
      ui.text("{name}: {count.tonight} tonight, {count.before} when you last worked")
    }

    mailbox_remarks(app, mailbox)
    ui.label("")
    ui.label("Subscriptions", style: bold)
    own = app.book.subscriptions.filter(paper => paper.order.home == mailbox)
    if own.is_empty() { ui.label("None of its own.", style: muted) }
    for paper in own {
      subscription_lines(app.book, paper, app.comparison.shifts.tonight)
    }
  })
}

fn subscription_lines(book: Book, paper: Subscription, tonight: Date) {
  Order { title, copies, weekdays, span, .. } = paper.order
  ui.text("{copies} {book.titles[title].name}, {weekdays.text()}{span.suffix(tonight)}")
  ui.column(padding: (2, 0), () => {
    for detour in paper.detours {
      ui.text(reason.destination(book, detour.to) + detour.span.suffix(tonight), style: muted)
    }
  })
}
