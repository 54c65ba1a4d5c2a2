part of queue

proof fn rest_is_in_order(entries: [Entry], count: Int) {
  require 0 <= count <= entries.size and is_in_order(entries)
  claim is_in_order(entries[count..])
  claim every entry in entries[count..] { entries[count].earliest <= entry.held.ticket.arrival }
}
