// Finds an account's user ID.
import io

pub data NoSuchAccount { name: Text }

pub NoSuchAccount is Shown {
  fn text(self) -> LogLine {
    "/etc/passwd has no account named {@name}, so give its user ID"
  }
}

pub fn user_id(name_or_id: Str) -> u32 {
  if name_or_id.to_int() is some(number) and u32.of(number) is some(id) { return id }
  find_in_passwd(io.read("/etc/passwd"), name_or_id) else fail NoSuchAccount { name: name_or_id }
}

fn find_in_passwd(passwd: [u8], name: Str) -> u32? {
  for line in passwd.split('\n') {
    if line.split(':').list() is [account, _, id, ..] and account == name.bytes {
      return u32.of(try id.to_int())
    }
  }

  none
}

expect find_in_passwd("apps:x:5:5\n\napp:x:1001:9::/srv:/bin/sh\n", "app") == 1001
expect find_in_passwd("apps:x:5:5\n", "app") is none
