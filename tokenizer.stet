// A tokenizer for small languages, which is driven by tables that it builds from a declaration.

pub module

import ./src/class
import ./src/language
import ./src/lines
import ./src/scanner
import ./src/token
import ./src/token_list

pub type DeclarationIndex = token.DeclarationIndex

pub type TokenIterator = token_list.TokenIterator

// Declaring a language.
pub type Language = language.Language
pub type Class = class.Class
pub type StringStyle = language.StringStyle
pub type Hole = language.Hole
pub type Escape = language.Escape
pub type CommentStyle = language.CommentStyle
pub type LanguageError = language.LanguageError

// Cutting a source.
pub type Tokenizer = scanner.Tokenizer
pub type Tokens = token_list.Tokens
pub type Token = token.Token
pub type Kind = token.Kind
pub type Mistake = token.Mistake

// What claims know of a token.
pub type Span = token.Span

// Saying where a token is.
pub type Lines = lines.Lines
pub type Position = lines.Position
