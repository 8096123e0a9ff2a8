// A mail relay that the scene plays by hand. The usual fake is only slow once it has taken a mail,
// and this one can keep the server waiting before that.
import server/scenarios { close, listen_at, start, wait, write_bytes_until }

const relay_port = 2525

// What a relay says before it's given a mail. It can be slow to say any of them.
pub table Stage | reply: Str {
  greeting      | "220 ready"
  hello         | "250 hello"
  sender        | "250 sender ok"
  recipient     | "250 recipient ok"
  go_ahead      | "354 go on"
}

// Invitations need the usual fake, so call this once everyone has joined.
pub fn use_slow_relay() {
  start(["SMTP=127.0.0.1:{relay_port}"])
  listen_at("relay", relay_port)
}

// Gives what the server answers, or none if it hasn't called or has hung up.
fn say(line: Str, until: Str = "\r\n") -> Text? {
  heard = write_bytes_until("relay", "{line}\r\n", 15m, it => it.body.ends_with(until))
  if heard.body.ends_with(until) { heard.body } else { none }
}

fn take_mail(before_reply: fn(Stage)) -> Text? {
  for stage in Stage.all {
    before_reply(stage)
    if stage is :go_ahead { break }
    _ = try say(stage.reply)
  }

  mail = try say(Stage.go_ahead.reply, until: "\r\n.\r\n")
  _ = say("250 taken")
  mail.replace("=\r\n", "")
}

fn hang_up() {
  close("relay")
  listen_at("relay", relay_port)
}

// Keeps the server's first call waiting for 20 seconds at this stage, and runs `meanwhile` five
// seconds in. Gives that mail if it's taken, and any that follow.
pub fn mail_after_delay(slow_stage: Stage, meanwhile: fn()) -> List<Text> {
  first = take_mail(stage => if stage == slow_stage {
    wait(5s)
    meanwhile()
    wait(15s)
  })

  var mails = [first].filter_map(it => copy it)
  for _ in 0..3 {
    hang_up()
    if take_mail(_ => {}) is some(mail) { mails.push(mail) }
  }

  mails
}

// Gives this reply to each mail's recipient, and counts the tries until they stop or reach `most`.
pub fn refusals(reply: Str, most: Int) -> Int {
  for count in 0..most {
    if say(Stage.greeting.reply) is none { return count }
    for line in [Stage.hello.reply, Stage.sender.reply, reply] { _ = say(line) }
    hang_up()
  }

  most
}
