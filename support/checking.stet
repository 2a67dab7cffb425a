// What the scripts in test/ have in place of `expect`.

pub data WrongAnswer { input: Text }

pub fn check(input: Str, is_right: Bool) {
  if not is_right { fail WrongAnswer { input } }
  Console.print("ok: {input}")
}
