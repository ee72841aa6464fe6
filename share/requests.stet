// After a save's replies are lost, the page takes the next equal call for another try of it, and
// the server repeats its first answer and saves nothing. So a mutation that may rightly be called
// twice with the same arguments also takes one of these, from `page.uuid()`. It needn't read it,
// since it's only there to make the two calls differ.
//
// A form makes one as it opens, so that pressing again in it is the same request. A button makes
// one at each press, which is safe only if its mutation refuses or ignores what's already done.
pub type RequestId = Text
