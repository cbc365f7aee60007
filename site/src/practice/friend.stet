// The friend's challenge that's in the page's address, if there is one.
import router
import ../rules/challenge { accept }

live code = router.query("challenge")
pub live challenge = accept(@code else "")
pub live is_link_damaged = @code is not none and @challenge is none

pub fn forget() { router.replace("?") }
