// Makes up tangled sites, and checks the rules on what a run leaves. It's written from the words of
// SPEC.md and README.md, and calls none of the program's code.
import random
import ./reference_lines { Escapes, Form, Wording }

// A file's first line is its number, which shows where it went. Each use has a line after that.
pub data Sample {
  folder: Text,
  name: Text,
  uses: List<Use> = [],
  mentioned: Text?,
  pull: Pull? = none,
  seen_from: Text? = none,  // the folder that its paths are written for, if it's a part
  has_base: Bool = false,
  built: BuiltPath? = none,
  pictures: Pictures? = none,
  start_url: Text? = none,  // as JSON writes it
  reading: Reading? = none,
  folder_line: FolderLine? = none,
  directive: Directive? = none,  // if it's an .htaccess
}

// A line that has a folder's path in it, in place of PATH. Some need the folder, and some only have
// its name.
pub table FolderForm | is_use: Bool | line: Str {
  link               | true         | `<a href="/PATH?page=2">`
  listing            | true         | `<?php $all = glob(__DIR__ . '/../PATH/*.png'); ?>`
  writing            | true         | `<?php file_put_contents("../PATH/new.log", $n); ?>`
  in_handler         | true         | `<p onclick="go('./PATH')">`
  in_template        | true         | "go(`/PATH#top`)"
  in_string          | true         | `<?php echo "go(\"../PATH\")"; ?>`
  media_type         | false        | `<p title="text/PATH">`
  address            | false        | `<br class="a"/> https://lima.example/PATH/ "//lima.example/PATH/"`
  part_of_name       | false        | `go("../PATH.old/")`
}

pub data FolderLine { form: FolderForm, folder: Text }

fn FolderLine.line(self) -> Text {
  path = if @form is :part_of_name { name_of(@folder) } else { @folder }
  @form.line.replace("PATH", path.percent_encode("/"))
}

// Some of these ask who a visitor is, or turn visitors away, and the rest only look as if they did.
pub table Directive | guards: Bool | lines: Str {
  password          | true         | "AuthType Basic\nRequire valid-user"
  indented          | true         | "<RequireAll>\r\n\t rEQUIRE\tip 10.0.0.1\r\n</RequireAll>"
  old_style         | true         | "Order deny,allow\nDENY from all"
  alone             | true         | "deny\r"
  comment           | false        | "# Require valid-user\n#Deny from all"
  later_word        | false        | "Order Deny,Allow\nHeader set X-Frame-Options DENY"
  longer_word       | false        | "<RequireAny>\nRequired yes\nDeny-list off"
}

// The target is a whole path.
pub data Use { target: Text, way: Way, wording: Wording }

pub type Way = rooted | by_the_top | shortest

// A line that pulls in a page. PATH stands for the page's path.
pub data Pull { form: Text, name: Text }

const pull_forms: [Str] = [
  "<?php include 'PATH'; ?>",
  "<?php require_once(__DIR__ . '/PATH') ?>",
  "<?php INCLUDE_ONCE $_SERVER['DOCUMENT_ROOT'] . '/PATH'; ?>",
  "<?php require dirname(__FILE__).'/PATH'; ?>",
  "<!--#include file='PATH' -->",
  "<!--#include virtual='/PATH' -->",
  "fetch('PATH?v=2').then(show)",
  "$('#top').load('PATH #menu')",
  "$.get('PATH?v=2', show)",
  "<div w3-include-html='PATH'></div>",
  "<?php readfile('PATH') ?>",
  "<?= file_get_contents(__DIR__ . '/PATH') ?>",
]

const mention_forms: [Str] = ["load('NAME')", "load(`$\{dir}NAME`)", `load("<?= $dir ?>NAME")`]

// A line that puts a path together. PATH stands for a folder and the beginning of a name, which may
// be empty. Anything may be added to it as the page runs.
pub data BuiltPath { form: Text, folder: Text, beginning: Text }

const built_forms: [Str] = [
  `img.src = "PATH" + n + ".png"`,
  `document.write('<img alt="" data-src="PATH'+n+'">')`,
  "img.src = `PATH$\{n}`",
  `<?php $picture = 'PATH' . $n; ?>`,
  `<p>Lima's <img data-src='PATH<?= $n ?>'>`,
]

fn BuiltPath.line(self) -> Text {
  plain = ascii_set_where(c => c is not '%' | '#' | '?' | '&' | '\'')
  @form.replace("PATH", "../{@folder}{@beginning}".percent_encode(plain))
}

fn BuiltPath.holds(self, file: Sample) -> Bool {
  if @beginning != "" { return file.name.starts_with(@beginning) }
  @folder != "" and file.folder.split('/').has(name_of(@folder.trim_suffix("/")))
}

// An attribute that lists pictures by their names alone, as srcset does.
pub data Pictures { attribute: Text, names: List<Text>, separator: Text }

fn Pictures.line(self) -> Text {
  list = @names.map(name => "{name.percent_encode()} 2x").join(@separator)
  "<img {@attribute}=\"{list}\">"
}

// A style gives a variable's value to a property, which may be another variable.
pub data Reading { property: Text, variable: Text }

const variables: [Str] = ["--bg", "--bg-2", "--BG"]

fn Reading.line(self, holder: reference_lines.Holder) -> Text {
  rule = "p \{ {@property}: var({@variable}) }"
  if holder is :markup { "<style>{rule}</style>" } else { rule }
}

const start_urls: [Str] = [
  "../p.html",
  "p.html?t=12:30",
  "./",
  ".",
  "?source=app",
  `..\/a\/`,
  "/",
  "/a/p.html",
  `\/a\/`,
  "https://lima.example/",
  `https:\/\/lima.example\/a`,
  "//lima.example/",
]

// Returns the address that a browser opens, for a manifest at `path`.
fn start_page(start_url: Str, path: Str) -> Text? {
  url = start_url.replace(`\/`, "/")
  if url.starts_with("https:") { return url }
  if url.starts_with("?") { path + url } else { followed(folder_of(path), url) }
}

// The folders and names that a site may have. The first two names are those of pages.
pub data Words { folders: List<Text>, names: List<Text> }

const plain_words = Words {
  folders: ["", "a/", "a/b/", "a/b/c/", "a/d/", "ab/", "common/", "common/b/"],
  names: ["p.html", "q.html", "x.css", "x-2.css", "y.css", "z.txt", "w.svg"],
}

pub const script_words = Words { ..plain_words, names: plain_words.names + ["m.js", "m-2.js"] }

// Each of these means something else in some kind of path, unless it's escaped.
const odd_words = Words {
  folders: ["", "año 1/", "año 1/c#/", "año 1/c#/50%20/", "año 1/&amp;/", "a:b/", "común (x)/"],
  names: ["menú.html", "q 1.html", "x (1).css", "x (1)-2.css", "z?.txt", "ñ,'.svg", "m 1%.js"],
}

const endings: [Str] = ["", "", "?v=2", "#top", "?next=../b/&amp;n=1#a/b"]

// A symbolic link. Its target is the whole path of a file or a folder.
pub data Link { path: Text, target: Text }

// What --page is given: the end of a name, or a folder's name.
pub type Pattern = ending(Text) | folder(Text)

pub data Sketch {
  words: Words,
  files: List<Sample>,
  links: List<Link> = [],
  pattern: Pattern? = none,
  empty_folder: Text? = none,
  old_paths: Map<Int, Text> = Map(),  // where each file that's been moved was
}

pub fn Pattern.text(self) -> Text {
  match self {
    :ending(ending) => "*{ending}"
    :folder(name) => "{name}/"
  }
}

fn Pattern.matches(self, path: Str) -> Bool {
  match self {
    :ending(ending) => path.ends_with(ending)
    :folder(name) => "/{path}".contains("/{name}/")
  }
}

pub fn Link.text(self) -> Text { "../".repeat(@path.count("/")) + @target }

fn Sample.path(self) -> Text { @folder + @name }
fn Use.reader(self) -> reference_lines.Reader { @wording.form.reader }

// Makes a site whose references are all `href`, `@import` and include lines.
pub fn made_up_site(seed: u64, words: Words = plain_words) -> Sketch {
  Words { folders, names } = words
  var rng = random.new(seed), files = List<Sample>()
  for _ in 0..2 + rng.below(16) {
    (folder, name) = (pick(edit rng, folders), pick(edit rng, names))
    if files.any(file => file.path() == folder + name) { continue }
    mentioned: Text? = if rng.below(25) == 0 { pick(edit rng, names[2..]) } else { none }
    files.push(Sample { folder, name, mentioned })
  }

  paths = files.map(file => file.path())
  for id, edit file in files {
    form: Form = match reference_lines.holder_named(file.name) {
      :markup => :href
      :style => :at_import
      :script | :any_text => :include_line
    }

    for at in 0..rng.below(4) {
      maybe_missing = pick(edit rng, folders) + pick(edit rng, names)
      target = if rng.below(8) == 0 { maybe_missing } else { pick(edit rng, paths) }
      way: Way = if form.reader.is_url() and (id + at) % 3 == 0 { :rooted } else { :by_the_top }
      file.uses.push(Use { target, way, wording: Wording { form } })
    }
  }

  Sketch { words, files }
}

fn pick<T: Copy>(edit rng: random.Rng, choices: [T]) -> T { choices[rng.below(choices.size)] }

// Has some of the site's files pull its pages in.
pub fn Sketch.add_pulls(edit self, seed: u64) {
  var rng = random.new(seed + 1_000_000)
  for edit file in @files {
    if rng.below(6) == 0 {
      file.pull = Pull { form: pick(edit rng, pull_forms), name: pick(edit rng, @words.names[..2]) }
    }

    if file.name.ends_with(".html") and rng.below(3) == 0 {
      if edit file.uses.get(rng.below(3)) is some(used) {
        (used.way, used.wording) = (:by_the_top, Wording { form: :include_line })
      }
    }

    if rng.below(2) == 0 { file.seen_from = pick(edit rng, @words.folders) }
  }
}

// Makes a site that has scripts too, and references of every form. Some have odd names,
// parts, a link, a pattern for --page or paths that can't be corrected.
pub fn varied_site(seed: u64) -> Sketch {
  var rng = random.new(seed + 2_000_000)
  var site = made_up_site(seed, if rng.below(2) == 0 { odd_words } else { script_words })
  for edit file in site.files {
    holder = reference_lines.holder_named(file.name)
    forms = Form.all.filter(form => form.holder == holder or form.holder is :any_text)
    for edit used in file.uses {
      used.wording = Wording { form: pick(edit rng, forms), escapes: pick(edit rng, Escapes.all) }
      if used.reader().is_url() { used.wording.ending = pick(edit rng, endings) }
      used.way = pick(edit rng, Way.all[if used.reader().is_url() { 0 } else { 1 }..])

      // An import may leave out the extension.
      if used.reader().is_import() and rng.below(4) == 0 {
        used.target = copy used.target.trim_suffix(".js")
      }
    }
  }

  if rng.below(2) == 0 { site.add_pulls(seed) }
  if rng.below(3) == 0 { site.add_link(edit rng) }
  for edit file in site.files {
    file.has_base =
      (file.name.ends_with(".html") or file.name.ends_with(".txt")) and rng.below(10) == 0
  }

  if rng.below(2) == 0 { site.add_pattern(edit rng) }
  if rng.below(4) == 0 { site.add_built_path(edit rng) }
  if rng.below(6) == 0 { site.add_pictures(edit rng) }
  if rng.below(3) == 0 {
    site.files[rng.below(site.files.size)].start_url = copy pick(edit rng, start_urls)
  }

  if rng.below(4) == 0 { site.add_variables(edit rng) }
  if rng.below(2) == 0 {
    site.empty_folder = pick(edit rng, site.files).folder + "vacía"
  }

  while rng.below(4) == 0 { site.add_htaccess(edit rng) }
  for edit file in site.files {
    if rng.below(10) != 0 { continue }
    folder = copy pick(edit rng, site.words.folders[1..]).trim_suffix("/")
    file.folder_line = FolderLine { form: pick(edit rng, FolderForm.all), folder }
  }

  site
}

fn Sketch.add_htaccess(edit self, edit rng: random.Rng) {
  folder = pick(edit rng, @words.folders)
  if @files.any(file => file.path() == "{folder}.htaccess") { return }
  directive = pick(edit rng, Directive.all)
  @files.push(Sample { folder, name: ".htaccess", mentioned: none, directive })
}

// Returns the nearest .htaccess that guards the file. The site's own guards nothing.
fn Sketch.guard_of(self, id: Int) -> Text? {
  guards = @files.filter(file => {
    file.directive?.guards == true
      and file.folder != ""
      and @files[id].folder.starts_with(file.folder)
  })

  guards.max_by(file => file.folder.size)?.path()
}

fn Sketch.add_variables(edit self, edit rng: random.Rng) {
  for edit file in @files {
    for edit used in file.uses {
      if used.wording.form.line.contains("cursor") and rng.below(2) == 0 {
        used.wording.variable = copy pick(edit rng, variables)
      }
    }

    if rng.below(2) == 0 {
      has_styles = reference_lines.holder_named(file.name) is :markup | :style
      property = if has_styles and rng.below(2) == 0 { pick(edit rng, variables) } else { "cursor" }
      file.reading = Reading { property, variable: pick(edit rng, variables) }
    }
  }
}

fn Sketch.add_pictures(edit self, edit rng: random.Rng) {
  attribute =
    pick(edit rng, ["data-srcset", "imagesrcset", "DATA-LAZY-SRCSET", "<?= $lazy ?> srcset"])
  names = List.filled_by(1 + rng.below(3), _ => pick(edit rng, @words.names[2..]))
  separator = pick(edit rng, [",", ", ", "\n  , ", ",\n\t"])
  @files[rng.below(@files.size)].pictures = Pictures { attribute, names, separator }
}

fn Sketch.add_built_path(edit self, edit rng: random.Rng) {
  (form, folder) = (pick(edit rng, built_forms), pick(edit rng, @words.folders))
  beginning = Text.from_chars(pick(edit rng, @words.names).char_list()[..rng.below(4)])
  @files[rng.below(@files.size)].built = BuiltPath { form, folder, beginning }
}

fn Sketch.add_pattern(edit self, edit rng: random.Rng) {
  file = pick(edit rng, @files)
  @pattern = if file.folder != "" and rng.below(2) == 0 {
    :folder(pick(edit rng, file.folder.trim_suffix("/").split('/').list()))
  } else {
    :ending(file.name[(file.name.find('-') else file.name.find('.') else 0)..])
  }
}

// Adds a link to a file or to its folder, and has some references go through it.
fn Sketch.add_link(edit self, edit rng: random.Rng) {
  linked = pick(edit rng, @files)
  target = if linked.folder != "" and rng.below(3) == 0 { linked.folder } else { linked.path() }
  path = pick(edit rng, @files).folder + if target.ends_with("/") { "way" } else { linked.name }
  if @files.any(file => file.path() == path) { return }

  link = Link { path, target: target.trim_suffix("/") }
  for edit file in @files {
    for edit used in file.uses {
      if used.target.starts_with(target) and rng.below(2) == 0 {
        used.target = path + used.target[link.target.size..]
      }
    }
  }

  @links.push(link)
}

fn Sketch.is_linked(self, id: Int) -> Bool {
  @links.any(link => @files[id].path().split('/').has(name_of(link.target)))
}

fn Sketch.past_links(self, path: Str) -> Text {
  link = @links.first_where(link => "{path}/".starts_with("{link.path}/")) else return path
  link.target + path[link.path.size..]
}

fn Sketch.is_page(self, id: Int) -> Bool {
  @files[id].name.ends_with(".html")
    or (@pattern?.matches(@files[id].path()) == true and not @old_paths.has(id))
}

// With --page, a file that's moved or numbered could begin or cease to be a part.
fn Sketch.may_change_parts(self, name: Str) -> Bool {
  pattern = @pattern else return false
  could_be_page = pattern.text().bytes.any(byte => byte == '-' or byte.is_digit())
    or @files.any(file => pattern.matches(file.folder + name))
  could_be_page and @is_pulled_in(name) and @named(name).any(id => @has_relative_paths(id))
}

fn Sketch.named(self, name: Str) -> List<Int> {
  List.filled_by(@files.size, id => id).filter(id => @files[id].name == name)
}

fn Sketch.has_relative_paths(self, id: Int) -> Bool {
  @files[id].uses.any(used => used.is_relative() or @is_loose(id, used))
}

fn Sketch.references(self) -> List<Use> {
  List
    .filled_by(@files.size, id => @files[id].uses.filter(used => not @is_loose(id, used)))
    .flat_map(uses => copy uses)
}

// Whether a file with relative paths is a part only by the name of another, which may move.
fn Sketch.number_may_unmake_part(self, name: Str) -> Bool {
  parts = @named(name).filter(id => @has_relative_paths(id))
  not parts.is_empty() and @is_pulled_in(name) and not @references().any(used => {
    used.reader() is :include_line and parts.any(id => @files[id].path() == used.target)
  })
}

// Whether a file of this name could need a number in the folder.
fn Sketch.may_clash(self, folder: Str, name: Str) -> Bool {
  path = folder + name
  @files.any(file => file.path() == path)
    or @links.any(link => link.path == path)
    or @references().any(used => {
      used.target == path or (used.reader().is_import() and "{used.target}.js" == path)
    })
}

// An include line is relative too, but always to its own file.
fn Use.is_relative(self) -> Bool { @way is not :rooted and @reader() is not :include_line }

fn Sample.pulls(self, name: Str) -> Bool {
  is_markup = reference_lines.holder_named(name) is :markup
  @pull?.name == name or @uses.any(used => {
    name_of(used.target) == name
      and (used.reader() is :include_line or (used.reader() is :node and is_markup))
  })
}

fn Sketch.is_pulled_in(self, name: Str) -> Bool { @files.any(file => file.pulls(name)) }

// A base counts for the whole of the page that's shown, whichever file it's pulled in from.
fn Sketch.names_that_bring_a_base(self) -> List<Text> {
  var names = List<Text>()
  loop {
    next = @files.first_where(file => {
      not names.has(file.name) and (file.has_base or names.any(name => file.pulls(name)))
    })

    names.push(next?.name else return names)
  }
}

fn Sketch.pulls_a_base(self, id: Int) -> Bool {
  @names_that_bring_a_base().any(name => @files[id].pulls(name))
}

fn Sketch.is_part(self, id: Int) -> Bool { @is_pulled_in(@files[id].name) }

// Whether the path may be read from another folder than its file's, as a part's is read from that
// of whichever page shows it.
fn Sketch.is_loose(self, id: Int, used: Use) -> Bool {
  is_html = @files[id].name.ends_with(".html")
  if (is_html and @files[id].has_base) or @is_linked(id) { return true }
  used.is_relative()
    and (used.wording.variable is not none or @is_part(id) or (is_html and @pulls_a_base(id)))
}

// Whether the variable's value may come to have a relative path, through up to `steps` others.
fn Sketch.has_path_in(self, variable: Str, steps: Int = variables.size) -> Bool {
  @files.any(file => {
    file.uses.any(used => used.wording.variable == variable and used.is_relative())
      or (steps > 0
        and file.reading is some(reading)
        and reading.property == variable
        and @has_path_in(reading.variable, steps - 1))
  })
}

// Returns each file's path and text.
pub fn Sketch.written_out(self) -> Map<Text, Text> {
  var files = Map<Text, Text>()
  for id, file in @files {
    var text = "{id}\n"
    for used in file.uses {
      start = if @is_loose(id, used) { file.seen_from else file.folder } else { file.folder }
      text += used.wording.line(used.path_from(start)) + "\n"
    }

    if file.pull is some(pull) { text += pull.form.replace("PATH", "a/{pull.name}") + "\n" }
    if file.mentioned is some(name) {
      text += mention_forms[id % mention_forms.size].replace("NAME", name) + "\n"
    }

    if file.has_base { text += "<base href='/a/'>\n" }
    if file.reading is some(reading) {
      text += reading.line(reference_lines.holder_named(file.name)) + "\n"
    }

    if file.start_url is some(url) { text += "\{ \"start_url\" : \"{url}\" }\n" }
    if file.pictures is some(pictures) { text += pictures.line() + "\n" }
    if file.built is some(built) { text += built.line() + "\n" }
    if file.folder_line is some(folder_line) { text += folder_line.line() + "\n" }
    if file.directive is some(directive) { text += directive.lines + "\n" }
    files[file.path()] = text
  }

  files
}

fn Use.path_from(self, start: Str) -> Text {
  common = if @way is :shortest { folder_of(start.common_prefix(@target)) } else { "" }
  if @way is :rooted { return "/{@target}" }
  "../".repeat(start[common.size..].count("/")) + @target[common.size..]
}

fn folder_of(path: Str) -> Text { path[..(path.find_last('/') else -1) + 1] }
fn name_of(path: Str) -> Text { path[folder_of(path).size..] }

// Returns none if the path leaves the site.
fn followed(folder: Str, path: Str) -> Text? {
  var parts = List<Str>()
  whole = if path.starts_with("/") { copy path } else { folder + path }
  for part in whole.split('/') {
    if part == ".." { _ = try parts.pop() } else if part is not "" | "." { parts.push(part) }
  }

  parts.join("/")
}

// Returns which of the paths a reader finds, when it looks for `asked`.
fn Sketch.found_at(self, paths: [Text], asked: Str, reader: reference_lines.Reader) -> Int? {
  target = @past_links(asked)
  paths.find_where(path => path == target or (reader.is_import() and path == "{target}.js"))
}

// What the rules say of a site, before it's moved. Each list has an item for each file.
data Facts {
  refers: List<List<Bool>>,  // [a][b] says that a has a reference to b that can be corrected
  // [a][b] says that a is b, or leads to b by a chain that enters no page
  reaches: List<List<Bool>>,
  is_named: List<Bool>,  // a path that can't be corrected may lead to it
  has_hold: List<Bool>,
}

fn Facts.of(site: Sketch) -> Facts {
  (count, paths) = (site.files.size, site.files.map(file => file.path()))
  var refers = List.filled(count, List.filled(count, false))
  var is_named = List.filled(count, false), has_hold = List.filled(count, false)
  for id, file in site.files {
    var names = List<Text>()
    if site.is_linked(id) { is_named[id] = true }
    if site.may_change_parts(file.name) { has_hold[id] = true }
    if site.named(file.name).count(other => not site.has_relative_paths(other)) > 1
        and site.number_may_unmake_part(file.name) {
      has_hold[id] = true
    }

    if site.is_pulled_in(file.name) and site.names_that_bring_a_base().has(file.name) {
      has_hold[id] = true
    }

    if file.start_url is some(url) and start_page(url, "a/b/m") != start_page(url, "c/d/m") {
      has_hold[id] = true
    }

    if file.reading is some(reading) and site.has_path_in(reading.variable) { has_hold[id] = true }
    if file.mentioned is some(name) { names.push(name) }
    if file.pictures is some(pictures) { names += pictures.names }
    for used in file.uses {
      found = site.found_at(paths, used.target, used.reader())
      if site.is_loose(id, used) or site.past_links(used.target) != used.target {
        has_hold[id] = has_hold[id] or used.reader().is_import() or site.is_loose(id, used)
        names.push(name_of(used.target))
        if used.reader().is_import() { names.push("{name_of(used.target)}.js") }
      } else if found is some(target) and paths[target] == used.target {
        refers[id][target] = true
      } else if used.reader().is_import() {
        has_hold[id] = true
        if found is some(target) { is_named[target] = true }
      }
    }

    for other, helper in site.files {
      is_meant = names.has(helper.name) or file.built?.holds(helper) == true
      if other != id and not site.is_page(other) and is_meant {
        (is_named[other], has_hold[id]) = (true, true)
      }
    }
  }

  Facts { refers, reaches: reachability(site, refers), is_named, has_hold }
}

fn reachability(site: Sketch, refers: [List<Bool>]) -> List<List<Bool>> {
  count = site.files.size
  var reaches = List.filled_by(count, a => List.filled_by(count, b => {
    a == b or (refers[a][b] and not site.is_page(b))
  }))

  for via in 0..count {
    for a in 0..count {
      for b in 0..count {
        if reaches[a][via] and reaches[via][b] { reaches[a][b] = true }
      }
    }
  }

  reaches
}

// Returns where each file is.
fn Sketch.paths_in(self, found: Map<Text, Text>) -> List<Text> {
  expect found.size == @files.size
  List.filled_by(@files.size, id => {
    found.keys().filter(path => found.get(path)?.starts_with("{id}\n") == true).first() else "lost"
  })
}

pub fn Sketch.expect_rules_kept(self, after: Map<Text, Text>, report: Str) {
  paths = @paths_in(after)
  @expect_same_files_reached(after, paths, report)
  @expect_built_paths_work(paths, report)
  @expect_pictures_found(paths, report)
  for id, file in @files {
    if file.start_url is some(url) {
      expect start_page(url, paths[id]) == start_page(url, file.path())
    }

    // A browser reads a variable's path from the folder of the style that uses the variable.
    if file.reading is some(reading) and @has_path_in(reading.variable) {
      expect folder_of(paths[id]) == file.folder
    }
  }

  @expect_helpers_at_home(paths, report)
}

fn unused_in(report: Str) -> List<Text> { listed(report, "Unused") }

pub fn listed(report: Str, title: Str) -> List<Text> {
  (report.cut_text("{title}:\n").1 else "").cut_text("\n\n").0.lines().map(line => copy line[2..])
}

// Returns the folders that are emptied if the files end up as they are in `after`.
pub fn Sketch.emptied(self, folders: [Text], after: Map<Text, Text>) -> List<Text> {
  paths = @paths_in(after)
  folders.filter(folder => @is_emptied("{folder}/", folders, paths))
}

// It had something in it, and all of that leaves or is an emptied folder itself. And no
// path needs it.
fn Sketch.is_emptied(self, folder: Str, folders: [Text], paths: [Text]) -> Bool {
  inner = folders.filter(other => folder_of(other) == folder)
  (not inner.is_empty() or @files.any(file => file.folder == folder))
    and not paths.any(path => folder_of(path) == folder)
    and not @links.any(link => folder_of(link.path) == folder)
    and not @needs_folder(folder.trim_suffix("/"))
    and inner.all(other => @is_emptied("{other}/", folders, paths))
}

fn Sketch.needs_folder(self, folder: Str) -> Bool {
  List.filled_by(@files.size, id => id).any(id => {
    @quoted_paths(id).any(path => path.split('/').has(name_of(folder)))
      or (@follows_folder_line(id) and @files[id].folder_line?.folder == folder)
  })
}

fn Sketch.follows_folder_line(self, id: Int) -> Bool {
  file = @files[id]
  file.folder_line?.form == :link
    and reference_lines.holder_named(file.name) is :markup
    and not file.has_base
    and not @is_linked(id)
}

// Returns the file's quoted paths that begin with "./", "../" or one "/", and aren't followed.
fn Sketch.quoted_paths(self, id: Int) -> List<Text> {
  file = @files[id]
  var paths = List<Text>()
  if file.has_base { paths.push("/a/") }
  if file.pull?.form.contains("'/PATH") == true { paths.push("/a/") }
  if file.start_url is some(url) { paths.push(url.replace(`\/`, "/")) }
  if file.built is some(built) { paths.push("../{built.folder}") }
  if file.folder_line is some(line) and line.form.is_use and not @follows_folder_line(id) {
    paths.push("/{line.folder}")
  }

  for used in file.uses {
    if not @is_loose(id, used) { continue }
    path = used.path_from(file.seen_from else file.folder)
    (opening, _) = used.wording.form.line.cut_text("PATH")
    if opening.bytes.last() is some('"' | '\'') {
      dot = if used.wording.needs_dot(path) { "./" } else { "" }
      paths.push(dot + path + used.wording.ending)
    }
  }

  paths
    .filter(path => ["./", "../", "/"].any(start => path.starts_with(start)))
    .filter(path => not path.starts_with("//"))
}

// Whichever name is put together, its file is still there. "../" alone says too little to keep any.
fn Sketch.expect_built_paths_work(self, paths: [Text], report: Str) {
  for id, file in @files {
    built = file.built else continue
    if built.folder + built.beginning == "" { continue }
    for other, helper in @files {
      can_be_built = helper.folder.starts_with(built.folder)
        and (built.beginning == "" or helper.name.starts_with(built.beginning))
      if other != id and can_be_built {
        expect paths[other] == helper.path() and not unused_in(report).has(helper.path())
      }
    }
  }
}

// A list's names are read from the folder of whichever page shows it.
fn Sketch.expect_pictures_found(self, paths: [Text], report: Str) {
  for id, file in @files {
    for name in file.pictures?.names else continue {
      for other in @named(name).filter(other => other != id) {
        expect paths[other] == @files[other].path() and not unused_in(report).has(paths[other])
      }
    }
  }
}

// What a run has done to one reference. It's mended if it reached no file, and now reaches one.
data Outcome { id: Int, line: Int, used: Use, old_path: Text, is_changed: Bool, is_mended: Bool }

// Expects that a move or an undo has changed nothing but paths, and that each still reaches its
// file, or means the same place if it reached none.
fn Sketch.expect_paths_kept(
  self,
  before: Map<Text, Text>,
  after: Map<Text, Text>,
) -> List<Outcome> {
  (old_paths, paths) = (@paths_in(before), @paths_in(after))
  var outcomes = List<Outcome>()
  for id, file in @files {
    old_lines = (before.get(file.path()) else "").split('\n').list()
    new_lines = (after.get(paths[id]) else "").split('\n').list()
    expect new_lines[file.uses.size + 1..] == old_lines[file.uses.size + 1..]

    for at, used in file.uses {
      (old_line, new_line) = (old_lines[at + 1], new_lines[at + 1])
      old_path = used.wording.path_in(old_line) else panic("the model can't read {old_line}")
      new_path = used.wording.path_in(new_line) else panic("{old_line} became {new_line}")

      // A page in any folder may show a part, and a link or a base may be anywhere too.
      readings = if @is_loose(id, used) {
        @words.folders.map(folder => (folder, folder))
      } else {
        [(file.folder, copy folder_of(paths[id]))]
      }

      var is_mended = false
      for (old_folder, new_folder) in readings {
        was = followed(old_folder, old_path) else continue
        now = followed(new_folder, new_path) else panic("{new_line} leaves the site")
        found = @found_at(old_paths, was, used.reader())
        is_same = @found_at(paths, now, used.reader()) == found
        expect if found is none { now == was } else { is_same }
        if not is_same { is_mended = true }
      }

      is_changed = new_line != old_line
      outcomes.push(Outcome { id, line: at + 2, used, old_path, is_changed, is_mended })
    }
  }

  outcomes
}

// `paths` has each file's path after the move. Unlike an undo, a move mends no reference.
fn Sketch.expect_same_files_reached(self, after: Map<Text, Text>, paths: [Text], report: Str) {
  for outcome in @expect_paths_kept(@written_out(), after) {
    Outcome { id, line, used, old_path, is_changed, is_mended } = outcome
    expect not is_mended
    if @is_loose(id, used) {
      expect not is_changed and not report.contains("  {paths[id]}:{line}: nothing is at")
    } else {
      expect followed(@files[id].folder, old_path) == used.target
    }
  }
}

fn Sketch.expect_helpers_at_home(self, paths: [Text], report: Str) {
  Facts { refers, reaches, is_named, has_hold } = Facts.of(self)
  ids = List.filled_by(@files.size, id => id)
  unused = unused_in(report)
  is_used = ids.map(id => ids.any(by => (@is_page(by) or is_named[by]) and reaches[by][id]))
  for id, file in @files {
    expect unused.has(paths[id]) == (not is_used[id] and not file.name.starts_with("."))
    if @guard_of(id) is some(guard) and is_used[id] and not @is_page(id) {
      has_other_hold = is_named[id] or has_hold[id]
      expect listed(report, "Held in place").has("{file.path()}: {guard} guards it")
        != has_other_hold
    }

    group = ids.filter(other => reaches[id][other] and reaches[other][id])
    if @is_page(id)
        or not is_used[id]
        or group.any(
          member => is_named[member] or has_hold[member] or @guard_of(member) is not none
        ) {
      expect paths[id] == file.path()
      continue
    }

    users = ids.filter(user => {
      is_used[user] and not group.has(user) and group.any(member => refers[user][member])
    })

    containing = @words.folders.filter(folder => users.all(user => paths[user].starts_with(folder)))
    home = containing.max_by(folder => folder.size) else panic("the top contains everything")
    is_barred = group.any(member => {
      Sample { folder, name, .. } = @files[member]
      folder != home and @may_clash(home, name) and @number_may_unmake_part(name)
    })

    expect folder_of(paths[id]) == if is_barred { file.folder } else { home }
    if folder_of(paths[id]) == file.folder { expect paths[id] == file.path() }
  }
}

// Follows each chain of references from the pages, partway through a run. A file may then be in two
// places, and either will do.
pub fn Sketch.expect_pages_work(self, files: Map<Text, Text>) {
  (old_paths, paths) = (@files.map(file => file.path()), files.keys())
  var visits = List<(Int, Text)>()
  for id, path in old_paths {
    if @is_page(id) { visits.push((id, path)) }
  }

  var done = 0
  while done < visits.size {
    (id, path) = copy visits[done]
    done += 1
    lines = (files.get(path) else "").lines()
    expect lines.first() == "{id}"
    for at, used in @files[id].uses {
      written = used.wording.path_in(lines[at + 1]) else panic("{path} has {lines[at + 1]}")
      start = if @is_loose(id, used) {
        @files[id].seen_from else folder_of(path)
      } else {
        folder_of(path)
      }

      found = @found_at(paths, followed(start, written) else "", used.reader())
      was = @found_at(old_paths, used.target, used.reader())
      expect (found is none) == (was is none)
      if (was, found) is (some(target), some(now)) { visits.push_unique((target, paths[now])) }
    }
  }
}

// Returns the site as a move left it.
pub fn Sketch.moved(self, after: Map<Text, Text>) -> Sketch {
  (old_paths, paths) = (@files.map(file => file.path()), @paths_in(after))
  var site = copy self
  for id, edit file in site.files {
    if paths[id] != old_paths[id] { site.old_paths[id] = old_paths[id] }
    (file.folder, file.name) = (folder_of(paths[id]), name_of(paths[id]))
    for edit used in file.uses {
      if old_paths.find(used.target) is some(target) { used.target = paths[target] }
    }
  }

  site
}

// Adds, edits and loses some files, as a team does after a move. Returns the paths that changed.
pub fn Sketch.work_on(edit self, seed: u64) -> List<Text> {
  var rng = random.new(seed + 3_000_000), changed = List<Text>(), other_seed = seed + 1
  while varied_site(other_seed).words != @words { other_seed += 1 }
  targets = @files.map(file => file.path()) + @old_paths.values()
  for _ in 0..=rng.below(3) {
    var file = pick(edit rng, varied_site(other_seed).files)
    id = rng.below(@files.size)
    match rng.below(4) {
      0 if @old_paths.has(id) => {
        changed.push(@files[id].path())
        @files[id] = Sample { folder: "lost/", name: "lost{id}", mentioned: none }
        changed.push(@files[id].path())
      }
      1 => {
        (@files[id].mentioned, @files[id].pull) = (file.mentioned, file.pull)
        changed.push(@files[id].path())
      }
      else => {
        if @files.any(other => other.path() == file.path()) or changed.has(file.path()) { continue }
        if @links.any(link => link.path == file.path()) { continue }
        for edit used in file.uses { used.target = pick(edit rng, targets) }
        changed.push(file.path())
        @files.push(file)
      }
    }
  }

  changed
}

// Returns the paths of the files that can't go back. `left` is the site as the move left it.
pub fn Sketch.stuck_since(self, left: Sketch) -> List<Text> {
  var site = copy self
  for id, file in left.files {
    built = file.built else continue
    for other, _ in left.old_paths {
      if other != id and built.holds(left.files[other]) { site.files[id].built = none }
    }
  }

  Facts { reaches, is_named, has_hold, .. } = Facts.of(site)
  ids = List.filled_by(@files.size, id => id)
  @old_paths
    .filter_map((id, old_path) => {
      is_held = ids.any(member => {
        reaches[id][member] and reaches[member][id] and (is_named[member] or has_hold[member])
      })

      is_stuck = is_held or @files.any(file => file.path() == old_path)
      if is_stuck and @files[id].folder != "lost/" { @files[id].path() } else { none }
    })
    .sorted()
}

// Each moved file is back, with nothing changed but its paths, and those reach what they did.
pub fn Sketch.expect_taken_back(self, before: Map<Text, Text>, after: Map<Text, Text>) {
  paths = @paths_in(after)
  for id, file in @files {
    expect paths[id]
      == if file.folder == "lost/" { file.path() } else { @old_paths.get(id) else file.path() }
  }

  _ = @expect_paths_kept(before, after)
}
