// Readers give their messages names that no Maildir program would.
import server/scenarios { read_file }
import ./main
import ./workplace { counts, move, row_of, start_example, text_of, unread_of }

test "a message with words added to the front or middle of its name is other mail" with scenarios {
  scenarios.run(main.main, autostart: false, () => {
    start_example()
    (anns, bos) = (unread_of("ann")[0], unread_of("bo")[0])
    texts = (text_of(anns), text_of(bos))
    (read, seen) = (anns.replace("/new/", "/new/read-"), bos.replace(".errata", "-seen.errata"))
    expect move(anns, read) and move(bos, seen)
    expect counts("deliver") == "2 unchanged"
    expect read_file(read) == texts.0 and read_file(seen) == texts.1
    expect row_of(each("ann", "bo")) == "- - deleted, perhaps unread"
  })
}
