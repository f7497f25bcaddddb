// Tests the built library as a game would call it.

#include <algorithm>
#include <cstdio>
#include <map>

#include "check.hpp"
#include "first_flat.hpp"

namespace {

using housemates::view;

template <class Call>
std::string refusal(Call call) {
  try {
    call();
  } catch (const housemates::Refused &refused) {
    return refused.what();
  }
  return "not refused";
}

void bad_calls_throw_and_the_home_carries_on() {
  FirstFlat flat;
  auto &home = flat.home;
  CHECK(refusal([&] { home.status(3); }) == "there's no resident 3");
  CHECK(refusal([&] { home.add_object({.name = "lamp"}, {1}); }) == "expected 9 travel times");
  CHECK(refusal([&] { home.set_travel(0, -1, 5); }) == "there's no object -1");
  CHECK(refusal([&] { home.set_places(9, 1); }) == "there's no object 9");
  CHECK(refusal([&] { home.add_mess({"sock", 99}, 0); }) == "there's no activity 99");
  CHECK(refusal([&] { home.set_needs(0, {.hunger = 1001}); }) == "a need can't be over 1000 points");
  CHECK(refusal([&] { home.add_activity({"nothing", {}}); }) ==
        "an activity needs at least one step");
  CHECK(refusal([&] { home.add_activity({"blink", {{"blink", 0}}}); }) ==
        "step 0 has to take at least a second");
  CHECK(refusal([&] { home.add_activity({.name = "", .steps = {{"chat", 1}}, .people = 0}); }) ==
        "an activity needs at least one person");
  CHECK(refusal([&] {
          home.add_activity({.name = "", .steps = {{"scrub", 1}}, .is_chore = true, .people = 2});
        }) == "a chore can only be for one person");
  CHECK(home.advance(hour)->size > 0 && home.time() == hour);
}

void a_name_that_is_not_utf8_is_refused() {
  FirstFlat flat;
  auto &home = flat.home;
  CHECK(refusal([&] { home.add_resident("Zo\xeb", {}, {}, 0); }) == "text has to be UTF-8");
  CHECK(home.add_resident("Zo\xc3\xab", {}, {}, 0) == 3);
}

void an_interrupted_cook_leaves_a_meal_for_someone_else() {
  FirstFlat flat;
  auto &home = flat.home;
  home.set_needs(flat.ben, {.hunger = 700});
  home.advance(10 * minute);
  CHECK(home.status(flat.ben)->reservations.size == 2);

  home.set_needs(flat.ana, {});
  home.set_needs(flat.cleo, {});
  home.set_needs(flat.ben, {.hunger = 700, .tiredness = 1000});
  home.advance(10);
  auto items = home.items();
  CHECK(items->size == 1);
  const auto &meal = *items.begin();
  CHECK(view(meal.name) == "half-cooked meal" && flat.objects[meal.at].name == "stove");
  CHECK(meal.activity == flat.dinner && meal.progress.step == 1);

  // The walks to the fridge and the stove took 16 seconds, and fetching took 2 minutes.
  CHECK(meal.progress.seconds_done == 8 * minute - 16);

  home.set_needs(flat.cleo, {.hunger = 700});
  home.advance(minute);
  auto cleo = home.status(flat.cleo);
  CHECK(cleo->carrying.is_some && cleo->carrying.value == meal.id);
}

std::vector<std::string> diary(std::uint32_t frame) {
  FirstFlat flat;
  std::vector<std::string> lines;
  while (flat.home.time() < day) {
    for (const auto &event : flat.home.advance(frame)) {
      lines.push_back(std::to_string(event.time) + flat.home.explain(event));
    }
  }
  return lines;
}

void the_frame_rate_does_not_change_the_story() {
  auto whole = diary(day);
  CHECK(whole.size() > 100 && diary(1) == whole && diary(27) == whole);
}

void a_day_of_events_and_items_can_be_queued() {
  std::vector<housemates::Event> events;
  std::vector<housemates::Item> items;
  std::vector<std::string> sentences, names;
  {
    FirstFlat flat;
    while (flat.home.time() < day) {
      for (const auto &event : flat.home.advance(minute)) {
        events.push_back(event);
        sentences.push_back(flat.home.explain(event));
      }
      for (const auto &item : flat.home.items()) {
        items.push_back(item);
        names.emplace_back(view(item.name));
      }
    }
    for (std::size_t at = 0; at < events.size(); ++at) {
      CHECK(flat.home.explain(events[at]) == sentences[at]);
    }
  }

  CHECK(items.size() == 33);
  for (std::size_t at = 0; at < items.size(); ++at) CHECK(view(items[at].name) == names[at]);
}

void everyone_looks_after_themselves_for_a_month() {
  FirstFlat flat;
  while (flat.home.time() < 30 * day) {
    flat.home.advance(minute);
    std::vector<int> users(flat.objects.size());
    for (auto resident : {flat.ana, flat.ben, flat.cleo}) {
      auto status = flat.home.status(resident);
      auto needs = status->needs;
      CHECK(std::max({needs.hunger, needs.tiredness, needs.loneliness}) < housemates_max_points);
      if (status->posture.kind == housemates_Posture_performing) {
        CHECK(++users[status->at] <= flat.objects[status->at].places);
      }
    }
    CHECK(flat.home.items()->size <= 10);
  }
}

void nobody_chats_alone_and_most_eating_is_in_company() {
  FirstFlat flat;
  std::map<std::string, int> alone, together;
  while (flat.home.time() < 30 * day) {
    flat.home.advance(minute);
    std::map<std::string, int> users;
    for (auto resident : {flat.ana, flat.ben, flat.cleo}) {
      auto status = flat.home.status(resident);
      if (status->posture.kind != housemates_Posture_performing) continue;
      ++users[flat.objects[status->at].name];
    }
    for (auto [object, count] : users) (count == 1 ? alone : together)[object] += count;
  }
  CHECK(alone["sofa"] == 0 && together["sofa"] > 0 && together["table"] > alone["table"]);
}

// Far more than an apartment: 40 residents, 160 objects and 2,000 dishes to catch up on.
void make_dormitory(FirstFlat &flat) {
  auto add = [&](const housemates::Object &object) {
    std::vector<std::uint32_t> travel(flat.objects.size());
    for (std::size_t other = 0; other < travel.size(); ++other) travel[other] = 5 + other % 40;
    flat.objects.push_back(object);
    flat.home.add_object(object, travel);
  };
  while (flat.objects.size() < 160) add(housemates::Object(flat.objects[flat.objects.size() % 9]));

  for (std::uint16_t n = 3; n < 40; ++n) {
    std::uint16_t points = 10 * n, tidiness = 4 * n;
    flat.home.add_resident("Student", {{70, 27, 50}, 180, 750, tidiness}, {points, 50, points}, 0);
  }
  for (int n = 0; n < 2000; ++n) flat.home.add_mess({"dirty dish", flat.washing_up}, n % 160);
}

void a_dormitory_gets_through_a_day() {
  FirstFlat flat;
  make_dormitory(flat);
  flat.home.advance(day);
  CHECK(flat.home.items()->size < 1000);
  for (int resident = 0; resident < 40; ++resident) {
    CHECK(flat.home.status(resident)->needs.hunger < housemates_max_points);
  }
}

// Every walk to each stove that's been reserved comes to take a day, and the other stoves are free.
void a_dormitory_goes_round_its_locked_kitchens() {
  FirstFlat flat;
  make_dormitory(flat);
  for (int resident = 0; resident < 40; ++resident) {
    flat.home.set_needs(resident, {.hunger = std::uint16_t(resident < 8 ? 1000 : 0)});
  }
  flat.home.advance(minute);

  int locked = 0;
  for (int resident = 0; resident < 40; ++resident) {
    auto status = flat.home.status(resident);
    for (std::size_t at = 0; at < status->reservations.size; ++at) {
      auto object = status->reservations.data[at];
      if (flat.objects[object].name != "stove") continue;
      for (int from = 0; from < 160; ++from) flat.home.set_travel(from, object, day);
      ++locked;
    }
  }
  CHECK(locked == 8);

  flat.home.advance(hour);
  for (int resident = 0; resident < 8; ++resident) {
    CHECK(flat.home.status(resident)->needs.hunger < 600);
  }
}

// The game tries every second to put each stove out of order, and succeeds once its cook is done.
void a_dormitory_loses_its_stoves_one_by_one() {
  FirstFlat flat;
  make_dormitory(flat);
  auto &home = flat.home;
  for (int resident = 0; resident < 40; ++resident) home.set_needs(resident, {.hunger = 700});
  home.advance(minute);

  std::vector<housemates::Id> working;
  for (int object = 0; object < 160; ++object) {
    if (flat.objects[object].name == "stove") working.push_back(object);
  }
  auto breaks_down = [&](housemates::Id stove) {
    return refusal([&] { home.set_places(stove, 0); }) != "residents still hold 1 place there";
  };
  std::erase_if(working, breaks_down);
  CHECK(!working.empty());

  while (home.time() < 2 * hour) {
    for (const auto &event : home.advance(1)) {
      if (event.action.kind != housemates_Action_perform) continue;
      auto object = event.action.perform.object;
      CHECK(flat.objects[object].name != "stove" || std::ranges::count(working, object) == 1);
    }
    std::erase_if(working, breaks_down);
  }
  CHECK(working.empty());
}

void a_whole_dormitory_holds_a_party() {
  FirstFlat flat;
  make_dormitory(flat);
  auto &home = flat.home;
  home.add_object({"hall", 40, {"dance"}}, std::vector<std::uint32_t>(160, 20));
  home.add_activity({.name = "a party", .steps = {{"dance", hour, {0, 900}, 1500}}, .people = 40});
  for (int resident = 0; resident < 40; ++resident) home.set_needs(resident, {0, 300, 1000});

  home.advance(30 * minute);
  auto status = home.status(39);
  CHECK(status->gathering.size == 40 && status->posture.kind == housemates_Posture_performing);

  home.set_needs(7, {.hunger = 1000});
  auto events = home.advance(1);
  CHECK(std::count_if(events.begin(), events.end(), [](const auto &event) {
          return event.action.kind == housemates_Action_call_off && event.action.call_off == 7;
        }) == 39);
}

}  // namespace

int main() {
  bad_calls_throw_and_the_home_carries_on();
  a_name_that_is_not_utf8_is_refused();
  an_interrupted_cook_leaves_a_meal_for_someone_else();
  the_frame_rate_does_not_change_the_story();
  a_day_of_events_and_items_can_be_queued();
  everyone_looks_after_themselves_for_a_month();
  nobody_chats_alone_and_most_eating_is_in_company();
  a_dormitory_gets_through_a_day();
  a_dormitory_goes_round_its_locked_kitchens();
  a_dormitory_loses_its_stoves_one_by_one();
  a_whole_dormitory_holds_a_party();
  std::puts("passed");
}
