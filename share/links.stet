// A link that someone types has to lead to a web page, and not run a script or open an app.
pub fn is_web_address(text: Str) -> Bool {
  safe_href(text) is some(href) and not href.host_and_port().is_empty()
}

expect is_web_address("https://example.com/picker?demo=1")
expect not is_web_address(each("example.com", "javascript:alert(1)", "mailto:a@example.com", ""))
