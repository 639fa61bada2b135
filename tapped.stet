// Designs low-pass, high-pass and band filters from stated needs, and applies them to a stream that
// arrives in pieces of any size.

pub module

import ./request as requests

pub type Request = requests.Request
pub type Pass = requests.Pass
pub type Band = requests.Band
pub type TapLimit = requests.TapLimit
pub type BadRequest = requests.BadRequest
pub type Setting = requests.Setting
