// The page for a mailbox that's open: all that the book says about it.
part of view

fn mailbox_page(app: App, mailbox: Size) {
  ui.scroll("mailbox", () => {
    for count in app.comparison.counts_at(:mailbox(mailbox)) {
      name = app.book.titles[count.title].name
      ui.text("{name}: {count.tonight} tonight, {count.before} when you last worked")
    }

    mailbox_remarks(app, mailbox)
    ui.label("")
    ui.label("Subscriptions", style: bold)
    own = app.book.subscriptions.filter(paper => paper.order.home == mailbox)
    if own.is_empty() { ui.label("None of its own.", style: muted) }
    for paper in own { subscription_lines(app.book, paper) }
  })
}

fn subscription_lines(book: Book, paper: Subscription) {
  order = paper.order
  ui.text(
    "{order.copies} {book.titles[order.title].name}, {order.weekdays.text()}{order.span.suffix()}"
  )
  ui.column(
    padding: (2, 0),
    () => for detour in paper.detours {
      ui.text("{remarks.destination(book, detour)}{detour.span.suffix()}", style: muted)
    },
  )
}
