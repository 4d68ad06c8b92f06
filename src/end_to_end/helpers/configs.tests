// Makes the config files for the end-to-end tests. These types aren't the program's own, so that a
// setting can be wrong, and one that's none is left out of the file.
import json { Json }
import server/scenarios

pub data ConfigFile { sites: List<SiteSettings>, notify: List<Text>? = none }

pub ConfigFile is Json

pub data SiteSettings { link: Text, log: Text, policy: PolicySettings?, notify: List<Text>? }

pub data PolicySettings {
  required_requests: Int? = none,
  strict: LimitSettings? = none,
  ignored_paths: List<Text>? = none,
  page_parameters: List<Text>? = none,
  remind_after_minutes: Int? = none,
}

pub data LimitSettings { failures: Int, percent: Int }

pub fn write_config(config: ConfigFile) { scenarios.write_file("sites.json", json.encode(config)) }

pub fn site_named(
  name: Str,
  policy: PolicySettings? = none,
  notify: List<Text>? = none,
) -> SiteSettings {
  SiteSettings { link: "{name}/current", log: "{name}.log", policy, notify }
}

pub fn bistro_with(policy: PolicySettings? = none, notify: List<Text>? = none) -> ConfigFile {
  ConfigFile { sites: [site_named("bistro", policy)], notify }
}

pub fn both_with(policy: PolicySettings? = none, notify: List<Text>? = none) -> ConfigFile {
  ConfigFile { sites: [site_named("bistro", policy), site_named("cafe", policy)], notify }
}

pub fn listing(names: List<Text>, ignored_paths: List<Text>? = none) -> ConfigFile {
  bistro_with(PolicySettings { page_parameters: names, ignored_paths })
}

pub fn reminding_after(minutes: Int) -> ConfigFile {
  bistro_with(PolicySettings { remind_after_minutes: minutes }, notify: ["tell"])
}

pub const default_policy = bistro_with()
pub const bistro_told = bistro_with(notify: ["tell"])
pub const both_told = both_with(notify: ["tell"])
pub const bistro_on_20 = bistro_with(PolicySettings { required_requests: 20 })
pub const both_on_20 = both_with(PolicySettings { required_requests: 20 })
