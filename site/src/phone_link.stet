// A phone number, as a link that dials it. What can't be rung is plain text.

pub view PhoneLink(phone: Str) {
  if Href.tel(phone) is some(link) { <a href={link}>{phone}</a> } else { <span>{phone}</span> }
}
