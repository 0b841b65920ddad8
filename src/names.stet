// What a description may call things, and which names would clash.
import ./equipment { Electrode, Equipment, common_name }
import ./syntax { problem }

// What a line can give a name to.
pub type Kind = bank | electrode | group | aux

// What may already have a name. A name that several of these have is reported as the first's.
type Owner = bank | common_average | electrode | group | column | aux | contact

// Whether a new name is refused if it matches the owner's, in any case. Electrodes, groups and the
// common average have to differ, since a recipe's name can hold any of them. An aux's name heads a
// column of each weight table, so it can't be any other column's. A group that has a contact's
// label has probably had its name left out.
table must_differ(kind: Kind, owner: Owner) -> Bool {
  :bank                | :bank                                   => true
  :electrode or :group | :common_average or :electrode or :group => true
  :aux                 | :column or :aux                         => true
  :group or :aux       | :contact                                => true
  _                    | _                                       => false
}

// A new electrode also brings its contacts' labels. This is the table's row for contacts, when the
// group or the aux was listed first.
pub fn check_labels(listed: Equipment, added: Electrode) {
  claim if succeeds {
    every group in listed.groups { not added.has_label(group.name) }
  }

  for _, aux in listed.auxes {
    if added.has_label(aux) {
      fail problem("one of {added.name}'s contacts would have the name of aux {aux}")
    }
  }

  for group in listed.groups {
    if added.has_label(group.name) {
      fail problem("one of {added.name}'s contacts would have the name of group {group.name}")
    }
  }
}

// Reads the first of the words as the name of something that's being added.
pub fn read_new(listed: Equipment, kind: Kind, words: [Str]) -> Text {
  claim if succeeds and kind is :group {
    every electrode in listed.electrodes { not electrode.has_label(result) }
  }

  name = words.first() else fail problem("a name is missing")
  if name.contains("=") { fail problem("a name is missing before '{name}'") }
  if not is_name(name) {
    fail problem("'{name}' must start with a letter, and have only A to Z, digits, _ and '")
  }

  if kind is :electrode and name.bytes[name.size - 1].is_digit() {
    fail problem("{name} can't end in a digit, which would run into its contacts' numbers")
  }

  for owner in Owner.all {
    if must_differ(kind, owner) and owner.has(listed, name) {
      fail problem(clash_message(kind, owner, name))
    }
  }

  name
}

// Names are kept this plain so that labels are safe in any table or analysis program.
pub fn is_name(text: Str) -> Bool {
  text.bytes.first() is some(initial)
    and initial.is_letter()
    and text.bytes.all(byte => byte.is_letter() or byte.is_digit() or byte is '_' | '\'')
}

// Whether something of this sort has the name, in any case.
fn Owner.has(self, listed: Equipment, name: Str) -> Bool {
  match self {
    :bank => listed.banks.any(bank => bank.name.equals_no_case_ascii(name))
    :common_average => name.equals_no_case_ascii(common_name)
    :electrode => listed.electrodes.any(electrode => electrode.name.equals_no_case_ascii(name))
    :group => listed.groups.any(group => group.name.equals_no_case_ascii(name))
    :column => name.lower_ascii() is "recipe" | "divisor"
    :aux => listed.auxes.any((_, aux) => aux.equals_no_case_ascii(name))
    :contact => listed.electrodes.any(electrode => electrode.has_label(name))
  }
}

fn clash_message(kind: Kind, owner: Owner, name: Str) -> Text {
  match owner {
    :bank => "there's already a bank called {name}"
    :common_average => "{name} is taken, as avg({common_name}) is the average of all the contacts"
    :electrode => "there's already an electrode called {name}"
    :group => "there's already a group called {name}"
    :column => "{name} is taken, as it's a column of the weight tables"
    :aux => "there's already an aux called {name}"
    :contact if kind is :group =>
      "{name} is a contact, but a group needs a name of its own before its contacts"
    :contact => "there's already a contact called {name}"
  }
}
