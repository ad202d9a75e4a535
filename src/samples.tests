// A form for the tests to share.

import ../form { Form, Stop }

pub fn short_form() -> Form {
  Form(10, [(1, 1), (2, 4), (2, 7), (12, 9)].map(((channel, line)) => Stop { channel, line }))
}
