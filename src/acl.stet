// Who may do what with a file or a folder: its owner, its group, and its POSIX ACL. A plain mode is
// an ACL that names nobody.

pub data Rights { may_read: Bool, may_write: Bool, may_search: Bool }

fn Rights.of_bits(bits: Int) -> Rights {
  Rights { may_read: (bits & 4) != 0, may_write: (bits & 2) != 0, may_search: (bits & 1) != 0 }
}

fn Rights.bits(self) -> Int {
  (if @may_read { 4 } else { 0 })
    + (if @may_write { 2 } else { 0 })
    + (if @may_search { 1 } else { 0 })
}

fn Rights.has(self, wanted: Rights) -> Bool {
  (@may_read or not wanted.may_read)
    and (@may_write or not wanted.may_write)
    and (@may_search or not wanted.may_search)
}

fn Rights.is_empty(self) -> Bool { not (@may_read or @may_write or @may_search) }

fn Rights.within(self, other: Rights) -> Rights {
  Rights {
    may_read: @may_read and other.may_read,
    may_write: @may_write and other.may_write,
    may_search: @may_search and other.may_search,
  }
}

fn Rights.plus(self, other: Rights) -> Rights {
  Rights {
    may_read: @may_read or other.may_read,
    may_write: @may_write or other.may_write,
    may_search: @may_search or other.may_search,
  }
}

// Those of `rights` that each of `named` has too.
fn shared_with(rights: Rights, named: Map<Int, Rights>) -> Rights {
  Rights {
    may_read: rights.may_read and named.all((_, given) => given.may_read),
    may_write: rights.may_write and named.all((_, given) => given.may_write),
    may_search: rights.may_search and named.all((_, given) => given.may_search),
  }
}

fn each_within(named: Map<Int, Rights>, limit: Rights) -> Map<Int, Rights> {
  claim every id: Int { result.get(id) == named.get(id)?.within(limit) }

  var limited = Map<Int, Rights>()
  for id, rights in named { limited[id] = rights.within(limit) }
  limited
}

pub data Acl {
  user: Int,
  group: Int,
  for_owner: Rights,
  for_users: Map<Int, Rights> = Map(),
  for_group: Rights,
  for_groups: Map<Int, Rights> = Map(),
  mask: Rights,  // the most that a named user or any group gets
  for_others: Rights,
}

pub data Person { user: Int, groups: List<Int> }

// Linux's test of whether a person has all of these rights.
pub spec fn Acl.allows(self, person: Person, wanted: Rights) -> Bool {
  if person.user == @user { return @for_owner.has(wanted) }

  is_in_group = person.groups.has(@group)
  if @mask.is_empty() {
    return if is_in_group { wanted.is_empty() } else { @for_others.has(wanted) }
  }

  if @for_users.get(person.user) is some(rights) { return @mask.has(wanted) and rights.has(wanted) }
  if not is_in_group and every id, _ in @for_groups { not person.groups.has(id) } {
    return @for_others.has(wanted)
  }

  @mask.has(wanted)
    and ((is_in_group and @for_group.has(wanted))
      or any id, rights in @for_groups { person.groups.has(id) and rights.has(wanted) })
}

pub fn Acl.of_mode(user: Int, group: Int, mode: Int) -> Acl {
  for_group = Rights.of_bits(mode >> 3)
  (for_owner, for_others) = (Rights.of_bits(mode >> 6), Rights.of_bits(mode))
  Acl { user, group, for_owner, for_group, mask: for_group, for_others }
}

pub fn Acl.mode(self) -> Int {
  64 * @for_owner.bits() + 8 * @mask.bits() + @for_others.bits()
}

// Whether its mode says it all.
pub fn Acl.is_plain(self) -> Bool {
  @for_users.is_empty() and @for_groups.is_empty() and @mask == @for_group
}

// The same access, for something that has another owner or group. The ones that it lacks get
// entries by name.
pub fn Acl.under(self, user: Int, group: Int) -> Acl {
  // Nobody gains a right but the new owner, who could change the mode anyway.
  claim every person: Person, wanted: Rights {
    if person.user != user and result.allows(person, wanted) { @allows(person, wanted) }
  }

  // If only the owner differs, nobody else loses one.
  claim every person: Person, wanted: Rights {
    if group == @group and person.user != user and @allows(person, wanted) {
      result.allows(person, wanted)
    }
  }

  if (user, group) == (@user, @group) { return self }

  var acl = Acl {
    ..self,
    user,
    group,
    for_users: each_within(@for_users, @mask),
    for_group: @for_group.within(@mask),
    for_groups: each_within(@for_groups, @mask),
    mask: @mask.plus(@for_others),  // It mustn't be empty while others have rights.
  }

  // Linux ignores the names in an ACL whose mask is empty.
  if @mask.is_empty() {
    acl.for_users = Map()
    acl.for_groups = Map()
  }

  if user != @user {
    acl.for_owner = acl.for_users.get(user) else acl.mask
    acl.for_users[@user] = @for_owner
    acl.mask = acl.mask.plus(@for_owner)
  }

  if group != @group {
    if not (acl.for_groups.get(@group) is some(named) and named.has(acl.for_group)) {
      acl.for_groups[@group] = acl.for_group
    }

    // A member of the new group may be in any of the others, or in none.
    acl.for_group = shared_with(@for_others, acl.for_groups)
  }

  acl
}

// As much of this access as a mode can give, for a disk that has no ACLs.
pub fn Acl.as_plain(self) -> Acl {
  claim result.is_plain()
  claim every person: Person, wanted: Rights {
    if result.allows(person, wanted) { @allows(person, wanted) }
  }

  if @is_plain() { return self }

  for_group = shared_with(@for_group.within(@mask), @for_users)
  for_others = shared_with(shared_with(@for_others.within(@mask), @for_users), @for_groups)
  Acl { ..self, for_users: Map(), for_group, for_groups: Map(), mask: for_group, for_others }
}

const reading = Rights { may_read: true, may_write: false, may_search: false }
const writing = Rights { may_read: false, may_write: true, may_search: false }
const changing = Rights { may_read: false, may_write: true, may_search: true }

// Changing a folder takes the right to search it too.
fn Rights.for_file(self, may_write: Bool) -> Rights {
  Rights { ..self, may_write: may_write and @may_write and @may_search, may_search: false }
}

fn each_for_file(named: Map<Int, Rights>, may_write: Bool) -> Map<Int, Rights> {
  claim every id: Int { result.get(id) == named.get(id)?.for_file(may_write) }

  var limited = Map<Int, Rights>()
  for id, rights in named { limited[id] = rights.for_file(may_write) }
  limited
}

// A folder's access, for a file that those who can list the folder may read. If it `is_shared`,
// those who can change the folder may write it, and otherwise only its owner may.
pub fn Acl.for_file(self, is_shared: Bool) -> Acl {
  claim every person: Person { result.allows(person, reading) == @allows(person, reading) }
  claim every person: Person {
    result.allows(person, writing)
      == (@allows(person, changing) and (is_shared or person.user == @user))
  }

  var acl = Acl {
    ..self,
    for_owner: @for_owner.for_file(true),
    for_users: each_for_file(@for_users, is_shared),
    for_group: @for_group.for_file(is_shared),
    for_groups: each_for_file(@for_groups, is_shared),
    mask: @mask.for_file(is_shared),
    for_others: @for_others.for_file(is_shared),
  }

  // Linux would count those who are named among the others if the mask became empty.
  if acl.mask.is_empty() and not @mask.is_empty() and not @is_plain() { acl.mask.may_search = true }

  acl
}

// Linux keeps an ACL in an extended attribute: a version, and then a tag, rights and an id for each
// entry, in this order.
table Tag   | code: u16 {
  owner     | 0x01
  user      | 0x02
  own_group | 0x04
  group     | 0x08
  mask      | 0x10
  others    | 0x20
}

const version: u32 = 2
const no_id = 0xffff_ffff

pub fn Acl.encode(self) -> List<u8> {
  var bytes = List<u8>()
  bytes.put_le32(version)
  put_entry(edit bytes, :owner, @for_owner)
  put_names(edit bytes, :user, @for_users)
  put_entry(edit bytes, :own_group, @for_group)
  put_names(edit bytes, :group, @for_groups)
  if not @is_plain() { put_entry(edit bytes, :mask, @mask) }
  put_entry(edit bytes, :others, @for_others)
  bytes
}

fn put_names(edit bytes: List<u8>, tag: Tag, named: Map<Int, Rights>) {
  for entry in named.entry_list().sorted_by(entry => entry.key) {
    put_entry(edit bytes, tag, entry.value, entry.key)
  }
}

fn put_entry(edit bytes: List<u8>, tag: Tag, rights: Rights, id: Int = no_id) {
  bytes.put_le16(tag.code)
  bytes.put_le16(u16(rights.bits()))
  bytes.put_le32(u32(id))
}

// Adds what a file's attribute says to what its mode does. Returns none if it's no such ACL.
pub fn Acl.with_attribute(self, bytes: [u8]) -> Acl? {
  if bytes.le32(0) != version { return none }

  var acl = copy self
  for entry in bytes[4..].chunks(8) {
    (code, rights, id) = (try entry.le16(0), Rights.of_bits(try entry.le16(2)), try entry.le32(4))
    match try Tag.all.first_where(tag => tag.code == code) {
      :user => _ = acl.for_users.get_or_insert(id, rights)
      :own_group => acl.for_group = rights
      :group => _ = acl.for_groups.get_or_insert(id, rights)
      :owner | :mask | :others => {}
    }
  }

  acl
}
