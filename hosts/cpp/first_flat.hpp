// The apartment that the demo and the tests share: three friends, one stove and one sofa.
#pragma once

#include <cstdlib>

#include "housemates.hpp"

constexpr std::uint32_t minute = 60, hour = 60 * minute, day = 24 * hour;

struct FirstFlat {
  housemates::Home home{/* margin */ 150};
  std::vector<housemates::Object> objects;
  housemates::Id washing_up, dinner, ana, ben, cleo;

  FirstFlat() {
    auto door = place({.name = "front door", .places = 0}, 0, 0);
    place({.name = "fridge", .offers = {"fetch food"}}, 2, 4);
    place({.name = "stove", .offers = {"cook"}}, 3, 5);
    place({.name = "sink", .offers = {"scrub"}}, 4, 5);
    place({.name = "table", .places = 2, .offers = {"eat"}}, 4, 2);
    place({.name = "sofa", .places = 3, .offers = {"chat"}}, 7, 1);
    place({.name = "phone", .offers = {"call home"}}, 1, 0);
    place({.name = "bunk bed", .places = 2, .offers = {"sleep"}}, 10, 5);
    place({.name = "futon", .offers = {"sleep"}}, 11, 1);

    washing_up = home.add_activity({
        .name = "washing up",
        .steps = {{.action = "scrub", .seconds = 10 * minute, .if_interrupted = "soapy dish"}},
        .is_chore = true,
        .tidying = 200,
    });

    dinner = home.add_activity({
        .name = "a meal",
        .steps = {{.action = "fetch food", .seconds = 2 * minute, .makes = "ingredients"},
                  {.action = "cook",
                   .seconds = 30 * minute,
                   .if_interrupted = "half-cooked meal",
                   .makes = "hot meal"},
                  {.action = "eat",
                   .seconds = 20 * minute,
                   .relief = {.hunger = 1800},
                   .company = 450,
                   .if_interrupted = "half-eaten meal"}},
        .tidying = 120,
        .leaves = housemates::Mess{"dirty dish", washing_up},
    });

    home.add_activity({
        .name = "dinner for two",
        .steps = {{.action = "fetch food", .seconds = 2 * minute, .makes = "ingredients for two"},
                  {.action = "cook",
                   .seconds = 30 * minute,
                   .if_interrupted = "half-cooked dinner",
                   .makes = "hot dinner"},
                  {.action = "eat",
                   .seconds = 20 * minute,
                   .relief = {.hunger = 1800},
                   .company = 450,
                   .if_interrupted = "half-eaten dinner"}},
        .tidying = 120,
        .leaves = housemates::Mess{"dirty dish", washing_up},
        .people = 2,
    });

    home.add_activity({
        .name = "a night's sleep",
        .steps = {{.action = "sleep",
                   .seconds = 8 * hour,
                   .relief = {.hunger = 40, .tiredness = 90, .loneliness = 40}}},
    });

    home.add_activity({
        .name = "a chat",
        .steps = {{.action = "chat", .seconds = 40 * minute, .company = 1500}},
        .people = 2,
    });

    home.add_activity({
        .name = "a phone call",
        .steps = {{.action = "call home", .seconds = 15 * minute, .relief = {.loneliness = 700}}},
    });

    // Ana is tidy, Ben is a hungry slob, and Cleo hates to be alone.
    ana = home.add_resident(
        "Ana", {.growth = {70, 26, 45}, .laziness = 170, .urgent_at = 750, .tidiness = 130},
        {400, 50, 300}, door);
    ben = home.add_resident(
        "Ben", {.growth = {95, 30, 45}, .laziness = 230, .urgent_at = 800, .tidiness = 40},
        {550, 10, 300}, door);
    cleo = home.add_resident(
        "Cleo", {.growth = {60, 27, 65}, .laziness = 190, .urgent_at = 650, .tidiness = 80},
        {450, 40, 350}, door);
  }

 private:
  // A game would ask its pathfinder. Here a walk takes 2 seconds for each tile.
  housemates::Id place(const housemates::Object &object, int x, int y) {
    std::vector<std::uint32_t> travel;
    for (auto [other_x, other_y] : tiles_) {
      travel.push_back(2 * (std::abs(x - other_x) + std::abs(y - other_y)));
    }

    tiles_.emplace_back(x, y);
    objects.push_back(object);
    return home.add_object(object, travel);
  }

  std::vector<std::pair<int, int>> tiles_;
};
