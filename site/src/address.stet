// The page's address, which has the code of a wild mine and nothing for the twelve.
import browser
import router
import ./code { Code }

// This is whatever the address has in place of a code, which may not be one.
pub live asked = router.query("mine")
pub live linked = Code.read(@asked else "")

fn address_of(code: Code) -> Href { "/?mine={code.name()}" }

pub fn link_to(code: Code) -> Text { "{window.origin}{address_of(code)}" }

// Changing mines adds no step to the browser's history.
pub fn show(code: Code?) {
  if code is some(wild) {
    router.replace(address_of(wild))
  } else if @asked is not none {
    router.replace("/")
  }
}
