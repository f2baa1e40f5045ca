// The cats that the tests share.

import ../tag { Identity }

pub const miso = Identity { number: 0x0ca7_f00d }
pub const tofu = Identity { number: 0x70f0_0001 }

// He's the thief, and his identity is one bit away from Miso's.
pub const bandit = Identity { number: 0x0ca7_f00c }
