# The format
A **record** has its parts in order, with no padding, and numbers are little-endian. A union is a one-byte tag, which counts its members from 0, and then room for its largest member. So it can have up to 256 members.

Each field and each member has a **slot**, in the order that they're declared, except that all of a union's members come before the contents of any. If a member is shorter than its union, its contents end with one more bytes field, for the spare bytes.

An **update** starts with a mask of two bits for each slot, lowest bits first, padded with zeros to a whole byte. Then come the values of the fields whose codes are 1 or 3, in slot order.

| Code | For a field | For a member |
|-|-|-|
| 0 | Nothing | Nothing |
| 1 | Add the value (numbers only) | Require the record to be in it beforehand |
| 2 | Clear it | Switch to it |
| 3 | Set it to the value | Both |

A union has at most one requirement and one switch. To require a member inside another, a mask has to require the outer one too. To change anything inside a member, it has to switch to that member, or else require it and switch no union around it. Any other mask is rejected with `:bad_mask`.

A layout's **id** is a hash of its description, and isn't in any record or update. The description is a text with each part in the order that it's declared, and nothing between them. A part or a member is written as `SIZE:NAME(CONTENTS)`. NAME is its own name, and not its path, in UTF-8 with nothing escaped or normalized. SIZE is how many bytes NAME has. Sizes are in decimal, with no leading zeros, and spare bytes aren't described.

| For | CONTENTS is |
|-|-|
| A number | `u8`, `u16`, `u32`, `u64`, `i8`, `i16`, `i32` or `i64` |
| Bytes | `bytes` and then their size, as in `bytes3` or `bytes0` |
| A union | Each of its members, in order |
| A member | Each of its parts, in order, or nothing if it has none |

The hash is 64-bit FNV-1a. Start with 0xcbf29ce484222325. For each byte of the description, XOR it in, and then multiply by 0x100000001b3, modulo 2^64. The id is the result as 8 bytes, lowest first.

For example, the layout of the example in [README.md](../README.md) has this description, with no newline after it:

```text
5:goals(u8)5:phase(7:playing(7:seconds(u16))4:over(6:winner(bytes3)))
```

Its hash is 0x0e222816627ca09d, so its id is the bytes `9da07c621628220e`.
