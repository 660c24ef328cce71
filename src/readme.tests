// Runs the calls in README.md's example, as they're written there.
import server/scenarios { Reply }
import ./testing/scenes { logged_in, with_server }

with scenarios

const readme: Str = embed "../README.md"

test "README.md's example works, and meets the hold that it shows" {
  with_server(() => {
    boss = logged_in("boss")
    var replies = List<Reply>()
    for call in readme.split_text("\n    api ").list()[1..] {
      // A call is a path, and then perhaps a body in quotes, which may take several lines.
      (path, quoted) = call.lines()[0].cut(' ')
      replies.push(
        if quoted is none { boss.get(path) } else { boss.post(path, call.split('\'').list()[1]) }
      )
    }

    expect replies.map(reply => reply.status())
      == [201, 201, 201, 201, 201, 200, 200, 200, 409, 200, 204, 200]
    expect readme.replace("\n     ", "").contains("\n    {replies[8].body}\n")
  })
}
