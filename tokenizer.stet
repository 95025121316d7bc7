// A tokenizer for small languages, which is driven by tables that it builds from a declaration.

pub module

import ./src/class

pub type Class = class.Class
