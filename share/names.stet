// Two people may have the same name, so it's written with their email address.
pub fn with_email(name: Str, email: Str) -> Text { "{name} ({email})" }
