// Words every message. Nothing that a caller wrote can break the line of a log that one goes to.

import ./params { BadLink }
import ./path { BadPath, kept_in_links }
import ./pattern { BadPattern }
import ./refusal { Refusal }

pub spec fn has_no_controls(message: [u8]) -> Bool {
  every c in message { c is not 0..=31 | 127 }
}

pub fn for_refusal(refusal: Refusal) -> Text {
  claim has_no_controls(result)

  escape_controls(match refusal {
    :bad_method(method) => "\"{method}\" can't be the name of a method"
    :bad_pattern(bad) => "\"{bad.pattern}\" is malformed: {pattern_reason(bad.problem)}"
    :name_taken(name) => "two routes are called {escape_name(name)}"
    :tie(tie) =>
      "{tie.later.method} {tie.later.pattern} ties with {tie.earlier.pattern}: both fit {tie.path}"
  })
}

pub fn for_link(problem: BadLink) -> Text {
  claim has_no_controls(result)

  escape_controls(match problem {
    :unknown_route => "no route has that name"
    :unknown_param(name) => "the route has no parameter called {escape_name(name)}"
    :repeated_param(name) => "{escape_name(name)} is given twice"
    :missing_param(name) => "{name} is missing"
    :bad_value(name) => "the value of {name} doesn't fit its type"
    :bad_path(reason) => "the path would be refused: {path_reason(reason)}"
    :shadowed(pattern) => "the path would go to {pattern}"
    :values_lost => "the path wouldn't give the same values back"
  })
}

fn pattern_reason(problem: BadPattern) -> Str {
  match problem {
    :bad_path(reason) => path_reason(reason)
    :stray_mark => "a \{ } [ ] ? or # has to be escaped, except for a parameter's own braces"
    :bad_name => "a parameter needs a name of letters, digits and underscores"
    :repeated_name => "two parameters have the same name"
    :unknown_type => "a parameter's type has to be text, int, uuid, rest or a range such as 1..12"
    :bad_range => "a range goes from a lower 64-bit number to a higher one"
    :rest_not_last => "nothing can come after a rest parameter"
    :bad_ending => "an optional ending begins with [/, and its ] is at the end of the pattern"
    :bad_prefix => "a prefix can't have a trailing slash, a rest or an optional ending"
    :two_params => "a segment can't have two parameters"
    :text_beside_rest => "a rest parameter can't have fixed text beside it"
    :digit_beside_param => "a digit directly beside a parameter would read as part of its value"
    :bad_text_beside_param =>
      "the text beside a parameter has a slash or a zero byte, or isn't UTF-8 by itself"
    :raw_blank => "a space or a control character has to be escaped, or removed"
  }
}

fn path_reason(problem: BadPath) -> Str {
  match problem {
    :no_leading_slash => "it doesn't begin with a slash"
    :bad_escape => "a % isn't followed by two hex digits"
    :doubled_slash => "it has an empty segment before its end"
    :dot_segment => "it has . or .. as a segment, or beside an escaped slash"
    :zero_byte => "it has a zero byte"
    :not_utf8 => "it isn't UTF-8"
  }
}

// A name that the caller passed may be any bytes, so it's escaped as a link's value is.
fn escape_name(name: [u8]) -> Text { name.percent_encode(kept_in_links) }

// Writes each ASCII control character as % and two capital hex digits, and leaves all else alone.
fn escape_controls(message: Str) -> Text {
  claim has_no_controls(result)

  var shown = ""
  for c in message.chars {
    if Int(c) is 0..=31 | 127 { shown.add("{c}".percent_encode()) } else { shown.push_char(c) }
  }

  shown
}
